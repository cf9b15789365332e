// The six orders, each of which is printed as a packet of sweet peas.
import json { Json }
import ./books { float }
import ./cashier { Plan }
import ./layouts
import ./money { Coin }
import ./order { Order }
import ./till { Till }

pub table Packet | variety: Str       | customer: Str   | goods: Str {
  ribbon         | "Early Ribbon"     | "Mrs Pym"       | "three yards of ribbon"
  muslin         | "Muslin Queen"     | "Miss Lavender" | "a length of spotted muslin"
  bells          | "Silver Bells"     | "Nanny Oakes"   | "a card of pearl buttons"
  mutton         | "Leg-o’-Mutton"    | "Lady Thrupp"   | "a pair of kid gloves"
  rambler        | "Farthing Rambler" | "Widow Finch"   | "a paper of pins"
  remnant        | "Grand Remnant"    | "The Mayoress"  | "the last of the Lyons silk"
}

pub Packet is Json

pub fn Packet.next(self) -> Packet? { Packet.all.get(Int(self) + 1) }

pub fn Packet.order(self) -> Order {
  match self {
    :ribbon => Order {
      bill: 48,
      paid: 120,
      till: Till {
        farthings: 4,
        halfpennies: 4,
        pennies: 18,
        threepences: 2,
        sixpences: 2,
        shillings: 1,
      },
      course: layouts.ribbons,
      patience: 2400,
    }
    :muslin => Order {
      bill: 58,
      paid: 120,
      till: Till { halfpennies: 5, pennies: 15, threepences: 3, sixpences: 2, shillings: 1 },
      course: layouts.muslins,
      patience: 2900,
    }
    :bells => Order {
      bill: 20,
      paid: 96,
      till: Till { halfpennies: 4, pennies: 19, threepences: 3, sixpences: 1, shillings: 1 },
      course: layouts.trimmings,
      patience: 1900,
    }
    :mutton => Order {
      bill: 143,
      paid: 240,
      till: Till { farthings: 3, pennies: 21, threepences: 2, sixpences: 2, shillings: 2 },
      course: layouts.mantles,
      patience: 2400,
    }
    :rambler => Order {
      bill: 5,
      paid: 48,
      till: Till { farthings: 23, halfpennies: 10, threepences: 2 },
      course: layouts.haberdashery,
      patience: 2900,
    }
    :remnant => Order {
      bill: 369,
      paid: 480,
      till: Till {
        farthings: 3,
        halfpennies: 4,
        pennies: 20,
        threepences: 3,
        sixpences: 2,
        shillings: 2,
      },
      course: layouts.sale_floor,
      patience: 3500,
    }
  }
}

// The order as it's flown in a day's trading. No till in a day holds more of a coin than the float.
pub fn Packet.day_order(self) -> Order { Order { ..@order(), till: float } }

// How Miss Tippet fills the order.
pub fn Packet.plan(self) -> Plan {
  match self {
    :ribbon => Plan {
      coins: handful([(1, :shilling), (1, :sixpence)]),
      route: [:right, :left, :right],
    }
    :muslin => Plan {
      coins: handful([(15, :penny), (1, :halfpenny)]),
      route: [:left, :right, :right, :left],
    }
    :bells => Plan {
      coins: handful([(1, :shilling), (1, :sixpence), (1, :penny)]),
      route: [:right, :left, :left, :right],
    }
    :mutton => Plan {
      coins: handful([(1, :shilling), (1, :sixpence), (6, :penny), (1, :farthing)]),
      route: [:left, :right, :right, :left],
    }
    :rambler => Plan {
      coins: handful([(2, :threepence), (9, :halfpenny), (1, :farthing)]),
      route: [:left, :right, :left, :left, :right],
    }
    :remnant => Plan {
      coins: handful([
        (1, :shilling), (1, :sixpence), (1, :threepence), (6, :penny), (1, :halfpenny),
        (1, :farthing),
      ]),
      route: [:right, :left, :left, :right, :left, :right],
    }
  }
}

fn handful(counts: [(Size, Coin)]) -> List<Coin> {
  counts.flat_map(((count, coin)) => List.filled(count, coin))
}

// Miss Tippet's flight is of this packet's own order, and is delivered after this many ticks.
spec fn is_delivered_in(packet: Packet, ticks: Int) -> Bool {
  cashier.fly(packet.order(), packet.plan()) is some(cup)
    and identical(cup.order, packet.order())
    and cup.outcome() == :delivered
    and cup.ticks == ticks
}

// A proof sees a constant's value and not how it was worked out, so this type says what it means.
type Delivery { packet: Packet, ticks: Int }
  claim is_delivered_in(@packet, @ticks)

// The build flies every order as Miss Tippet would, and keeps her time if she delivers it.
const deliveries: List<Delivery?> = Packet.all.map(deliver)

fn deliver(packet: Packet) -> Delivery? {
  cup = try cashier.fly(packet.order(), packet.plan())
  if cup.outcome() == :delivered { Delivery { packet, ticks: cup.ticks } } else { none }
}

// Every order can be delivered whole and in time, with a handful from its till.
pub proof fn can_be_delivered(packet: Packet) {
  claim deliveries[Int(packet)] is not none
  claim is_delivered_in(packet, packet.par())

  if deliveries[Int(packet)] is some(delivery) { was_flown(delivery) }
}

proof fn was_flown(delivery: Delivery) { claim is_delivered_in(delivery.packet, delivery.ticks) }

// Miss Tippet's time, in ticks.
pub fn Packet.par(self) -> Int {
  deliveries[Int(self)]?.ticks else panic("Miss Tippet delivers every order")
}

pub table Prize | title: Str {
  first         | "First prize"
  second        | "Second prize"
  third         | "Third prize"
}

// The slowest delivery that wins a prize, in ticks.
pub fn Packet.time_for(self, prize: Prize) -> Int {
  patience = Int(@order().patience)
  match prize {
    :first => @par() + 30
    :second => (@par() + patience) / 2
    :third => patience
  }
}

pub fn Packet.prize_for(self, ticks: Int) -> Prize? {
  Prize.all.first_where(prize => ticks <= @time_for(prize))
}
