// The coins that are counted out for the order in hand, and what that leaves in the till.
import ./desk
import ./rules/books { Books }
import ./rules/money { Coin }
import ./rules/till { Metal, Till }
import ./sound
import ./trading
import ./wire

pub var coins: List<Coin> = []

// Once she has been asked, Miss Tippet flies as a ghost until there's another order.
pub var has_asked_cashier = false

pub live is_exact = desk.sale.accepts(@coins)

// Where the day's coins are at this moment.
pub live day_books: Books = if trading.phase is :serving(turn) {
  turn.books_with(@coins, wire.cup?.cargo.spills else [])
} else {
  trading.today.books
}

// A day follows its coins as they're spilled, kept or returned. A single order's till is made up
// again for each try, so there only the count matters.
pub live (in_cup, in_till) = if trading.is_open {
  (@day_books.cup, @day_books.till)
} else {
  (Till.of(@coins), desk.till.beyond(Till.of(@coins)))
}

pub fn start_over() {
  @coins = []
  @has_asked_cashier = false
}

// Any change to the coins puts a single order's receipt away. In a day that would lose a flight, so
// the drawer is disabled from the launch until the next customer steps up.
fn count_out(take handful: List<Coin>) {
  wire.clear()
  @coins = handful
}

pub fn add_coin(coin: Coin) {
  if @in_till.stock(coin) == 0 { return }
  count_out(@coins + [coin])
  sound.clink(coin)
}

pub fn put_back(coin: Coin) {
  index = @coins.find_last_where(it => it == coin) else return
  count_out(@coins[..index] + @coins[index + 1..])
}

pub fn empty_cup() { count_out([]) }

// Finishes the count. If there's nothing to finish, or no way to, it starts from an empty cup.
pub fn make_up(metal: Metal) {
  change = desk.sale.change()
  topped_up = if @is_exact { none } else { desk.till.make_up(change, @coins, metal) }
  count_out(
    topped_up else desk.till.make_up(change, [], metal) else panic("every till can make its change")
  )
  sound.pour(@coins)
}

// Miss Tippet counts out her own handful.
pub fn ask_cashier() {
  count_out(desk.her_plan.coins)
  sound.pour(@coins)
  @has_asked_cashier = true
}
