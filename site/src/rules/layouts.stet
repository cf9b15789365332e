// The wires of each department. Each is laid out to favor a different handful.
import ./course { Bay, Branch, Course }

// Every fork has a clear side, so anything goes.
pub const ribbons = Course([
  Bay { left: Branch { bow: 2.4, hangings: [(7.0, :muslin)] }, right: Branch { bow: 2.8 } },
  Bay {
    left: Branch { bow: 3.0, hangings: [(9.0, :bell(:left))] },
    right: Branch { bow: 2.0, hangings: [(7.0, :sleeve)] },
  },
  Bay {
    left: Branch { bow: 1.7, lobes: 2, hangings: [(5.0, :muslin)] },
    right: Branch { bow: 1.7, lobes: 2, hangings: [(15.0, :bell(:left))] },
  },
])

// There's no way round the muslin, so weight pays.
pub const muslins = Course([
  Bay {
    left: Branch { bow: 3.0, hangings: [(7.0, :muslin), (14.0, :muslin)] },
    right: Branch { bow: 2.2, hangings: [(6.0, :sleeve), (13.0, :muslin)] },
    beyond: :muslin,
  },
  Bay {
    left: Branch { bow: 1.8, lobes: 2, hangings: [(5.0, :sleeve)] },
    right: Branch { bow: 1.8, lobes: 2, hangings: [(5.0, :muslin), (15.0, :muslin)] },
  },
  Bay {
    left: Branch { bow: 2.2, hangings: [(7.0, :muslin)] },
    right: Branch { bow: 3.2, hangings: [(5.0, :muslin), (11.0, :bell(:right)), (15.0, :muslin)] },
    beyond: :muslin,
  },
  Bay {
    left: Branch { bow: 2.8, hangings: [(6.0, :muslin), (13.0, :muslin)] },
    right: Branch { bow: 2.4, hangings: [(7.0, :sleeve)] },
  },
])

// The bells come too quickly for anything but silver, and each wrong turn has a sleeve.
pub const trimmings = Course([
  Bay {
    left: Branch { bow: 2.2, hangings: [(6.0, :sleeve)] },
    right: Branch { bow: 2.6, hangings: [(7.0, :bell(:left)), (14.0, :bell(:right))] },
  },
  Bay {
    left: Branch { bow: 1.8, lobes: 2, hangings: [(5.0, :bell(:left)), (15.0, :bell(:right))] },
    right: Branch { bow: 1.8, lobes: 2, hangings: [(5.0, :sleeve)] },
  },
  Bay {
    left: Branch { bow: 2.4, hangings: [(7.0, :bell(:right)), (14.0, :bell(:left))] },
    right: Branch { bow: 3.2, hangings: [(6.0, :sleeve)] },
  },
  Bay {
    left: Branch { bow: 1.7, lobes: 2, hangings: [(5.0, :sleeve)] },
    right: Branch { bow: 1.7, lobes: 2, hangings: [(15.0, :bell(:left))] },
    beyond: :bell(:right),
  },
])

// Two sleeves can't be avoided, but the open wire punishes any more copper than they need.
pub const mantles = Course([
  Bay {
    left: Branch { bow: 2.6, hangings: [(8.0, :bell(:left))] },
    right: Branch { bow: 3.0, hangings: [(6.0, :sleeve)] },
    beyond: :sleeve,
  },
  Bay {
    left: Branch { bow: 1.4, lobes: 3, hangings: [(3.5, :sleeve)] },
    right: Branch { bow: 1.4, lobes: 3, hangings: [(11.0, :bell(:left))] },
  },
  Bay {
    left: Branch { bow: 3.2, hangings: [(6.0, :sleeve), (13.0, :sleeve)] },
    right: Branch { bow: 2.2, hangings: [(7.0, :bell(:left)), (15.0, :bell(:right))] },
  },
  Bay {
    left: Branch { bow: 1.8, lobes: 2, hangings: [(5.0, :sleeve), (15.0, :bell(:right))] },
    right: Branch { bow: 1.8, lobes: 2, hangings: [(5.0, :muslin), (15.0, :sleeve)] },
  },
])

// The clear branches twist so tightly that they shake coins off a high heap.
pub const haberdashery = Course([
  Bay {
    left: Branch { bow: 1.9, lobes: 2 },
    right: Branch { bow: 1.9, lobes: 2, hangings: [(5.0, :sleeve)] },
  },
  Bay {
    left: Branch { bow: 3.4, hangings: [(5.0, :sleeve)] },
    right: Branch { bow: 1.7, lobes: 3 },
    beyond: :muslin,
  },
  Bay {
    left: Branch { bow: 1.7, lobes: 3, hangings: [(11.0, :bell(:right))] },
    right: Branch { bow: 1.7, lobes: 3, hangings: [(3.5, :muslin)] },
  },
  Bay {
    left: Branch { bow: 1.8, lobes: 3, hangings: [(17.0, :bell(:left))] },
    right: Branch { bow: 3.4, hangings: [(5.0, :muslin), (15.0, :sleeve)] },
  },
  Bay {
    left: Branch { bow: 1.6, lobes: 3, hangings: [(3.5, :sleeve)] },
    right: Branch { bow: 1.6, lobes: 3, hangings: [(11.0, :bell(:left))] },
  },
])

// Some of everything.
pub const sale_floor = Course([
  Bay {
    left: Branch { bow: 3.0, hangings: [(6.0, :sleeve)] },
    right: Branch { bow: 2.4, hangings: [(6.0, :muslin), (13.0, :bell(:left))] },
  },
  Bay {
    left: Branch { bow: 1.9, lobes: 2, hangings: [(5.0, :bell(:left)), (15.0, :bell(:right))] },
    right: Branch { bow: 1.9, lobes: 2, hangings: [(5.0, :muslin)] },
    beyond: :muslin,
  },
  Bay {
    left: Branch { bow: 1.6, lobes: 3, hangings: [(17.0, :bell(:left))] },
    right: Branch { bow: 3.4, hangings: [(5.0, :muslin), (15.0, :muslin)] },
  },
  Bay {
    left: Branch { bow: 2.2, hangings: [(6.0, :sleeve), (13.0, :muslin)] },
    right: Branch { bow: 3.0, hangings: [(6.0, :muslin), (13.0, :bell(:right))] },
    beyond: :sleeve,
  },
  Bay {
    left: Branch { bow: 1.5, lobes: 3, hangings: [(11.0, :bell(:right))] },
    right: Branch { bow: 1.5, lobes: 3, hangings: [(3.5, :sleeve)] },
  },
  Bay {
    left: Branch { bow: 3.2, hangings: [(6.0, :muslin), (13.0, :sleeve)] },
    right: Branch { bow: 2.4, hangings: [(7.0, :bell(:left)), (15.0, :bell(:right))] },
    beyond: :muslin,
  },
])
