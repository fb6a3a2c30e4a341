// The street that a first visit opens on. It's composed by hand, to show off most of the parts.
import ./house { House }
import ./luck { Luck }
import ./street { Street }

fn house(id: Int) -> House { House { id, luck: Luck { seed: 249 }.at(id) } }

pub fn street() -> Street {
  Street {
    age: 40,
    neighborliness: 70,
    houses: [
      House {
        ..house(1),
        width: 820,
        height: 1500,
        paint: :coral,
        balconies: :middle,
        cornice: :tiled,
        window: :hooded,
        trade: :grocer,
      },
      House {
        ..house(2),
        width: 1360,
        height: 1830,
        alley: 360,
        paint: :cream,
        rhythm: :alternating,
        stacking: :tapering,
        cornice: :balustrade,
        window: :pedimented,
        railing: :scrolls,
        door: :fanlight,
      },
      House {
        ..house(3),
        width: 800,
        height: 1400,
        paint: :lagoon,
        rhythm: :close,
        stacking: :modest,
        balconies: :scattered,
        cornice: :gable,
        window: :arched,
        door: :nouveau,
        trade: :fishmonger,
      },
      House {
        ..house(4),
        width: 1260,
        height: 1760,
        alley: 300,
        paint: :ochre,
        stacking: :grand,
        ground: :arcade,
        cornice: :brackets,
        railing: :scrolls,
        door: :studded,
        trade: :cafe,
      },
      House {
        ..house(5),
        width: 1090,
        height: 1500,
        paint: :rose,
        rhythm: :centered,
        balconies: :middle,
        cornice: :mansard,
        window: :hooded,
        railing: :stone,
        door: :portico,
        trade: :cheesemonger,
      },
      House {
        ..house(6),
        width: 600,
        height: 1700,
        alley: 420,
        paint: :sage,
        stacking: :modest,
        balconies: :galleries,
        cornice: :tiled,
        railing: :timber,
        trade: :florist,
      },
      House {
        ..house(7),
        width: 1180,
        height: 1560,
        paint: :brick,
        rhythm: :bookends,
        ground: :homes,
        window: :arched,
        door: :fanlight,
      },
      House {
        ..house(8),
        width: 860,
        height: 1800,
        paint: :sky,
        balconies: :everywhere,
        cornice: :gable,
        window: :pedimented,
        railing: :scrolls,
        trade: :books,
      },
    ],
  }
}
