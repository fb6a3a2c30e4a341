// Draws the things in the airspace. Each has to stay inside its box, or the rules about clear
// routes would say nothing about the picture.
import ../rules/airspace { Fixture }
import ./balconies
import ./cornices
import ./figure { Figure }
import ./homes
import ./palette { Palette }
import ./shops
import ./sights
import ./washing

pub fn draw(fixture: Fixture, age: Int) -> List<Figure> {
  box = fixture.box
  match fixture.thing {
    :balcony(railing, paint) => [balconies.draw(box, railing, Palette.of(paint, age: age))]
    :awning(trade) => [shops.awning(box, trade)]
    :cornice(style, paint, luck) => [cornices.draw(style, box, Palette.of(paint, age: age), luck)]
    :plants(luck) => [homes.plants(box, luck)]
    :airing(luck) => [washing.airing(box, luck)]
    :sight(sight, luck) => sights.draw(sight, box, luck)
  }
}
