// How the page writes its figures.
import ../rules/scene { Scene }

// Written from whole centimeters, so that the figures on the page add up exactly.
pub fn meters(centimeters: Int) -> Text {
  "{centimeters / 100}.{(centimeters % 100).zero_pad(2)} m"
}

pub fn summary(scene: Scene) -> Text {
  [
    scene.plots.size.with_noun("house", "houses"),
    scene.plots.sum(plot => plot.households.size).with_noun("household", "households"),
    scene.plots.sum(plot => plot.facade.balcony_count()).with_noun("balcony", "balconies"),
    scene.air.lines.size.with_noun("line", "lines"),
    scene.air.baskets.size.with_noun("basket", "baskets"),
  ].join(" · ")
}

expect meters(1205) == "12.05 m" and meters(40) == "0.40 m"
