# Reviews

## 2027-01-08, of 91890fe

I played the built page in Chromium by mouse, keys and touch, at desktop and phone sizes.

These went as they should:

- A whole day with a pardon, which took the ticket's 126.74 sec and was the best after a reload.
- Thirteen days of random coins, leans, pardons, call-backs, reloads and changes of packet. The money balanced throughout, each ledger added up to its day, and the floors held just what the ledgers had spilled.
- Help and the fresh-day question over a receipt, keys let go behind Help or on a disabled button, a double tap on "Cash up", and storage that's blocked.
- An earlier build's save of 20,000 coins and 2,000 tries, which opened in 2 seconds.

### Bugs

**1. The browser's Back button gives a day a second pardon, and loses the customers served since.**

- Input, all in one tab: open for the day, deliver Mrs Pym's thrifty handful (TICKET.md), and put her receipt away. Go to another site, and return to the game by its address, as a bookmark would. Let Miss Lavender give up, and beg her pardon. Deliver her thrifty handful and Nanny Oakes's. Lady Thrupp is now waiting, at 55.63 sec, with "Pardon used". Press Back twice.
- Right: the same day, with Lady Thrupp waiting at 55.63 sec and the pardon used. README.md gives each tab one day, and the ticket says that no day has more than one pardon.
- Seen: Miss Lavender is waiting at 13.58 sec, with "Pardon to be had", and nothing warns of it. I let her give up again, and begged a second pardon. That replaced the saved day: after a reload it stood at 18.58 sec, and both deliveries were gone.
- It also happens with one press of Back, after opening the game under another address such as `/?again`. There I begged Miss Lavender's pardon, went back, and begged Mrs Pym's. It needs the browser to have kept the earlier page for Back, which Chromium did each time.

**2. A lean that's held on the shop as the ledger opens stays on, so later cups steer themselves.**

- Input: in a day's sixth flight, hold the mouse button on the left of the shop, and press Escape. Let go of the button. Start a fresh day, make up Mrs Pym's change in coppers, let fly, and touch nothing.
- Right: nothing is held, so the cup hangs plumb and stops at the first fork, as README.md says. It does when the same is done in the fifth flight.
- Seen: the cup takes every fork by itself, and is Delivered in 18.26 sec. Single orders lean by themselves too.
- Pressing Enter on "Cash up" with the button still held does the same, and so does Escape with a finger on the shop. A click on the shop frees the mouse's lean, but a tap doesn't free the finger's.

### For the owner to decide

README.md gives the first five, or the rule that leads to them. I saw each on the page.

1. **Should a pardon outlast full storage?** With the tab's storage full, I begged Mrs Pym's pardon, delivered her change and reloaded. She was back at "Gave up", at 48.00 sec, with "Pardon to be had". The page had said that it couldn't save, but the browser didn't ask before the reload. The ticket allows one pardon "whatever I reload".
2. **Should a win that couldn't be saved be tried again after a reload?** I won in 121.74 sec while the browser refused to store wins, and reloaded in spite of its question. With saving working again, the ledger still showed that day and its first prize, but there was no best day.
3. **Should a pardon make spills good?** The ticket says that it costs 5 seconds, and leaves the till "as it was then". When Lady Thrupp's only farthing was spilled, it cost 15, with a second trip to the safe, and took her from 61.95 to 76.95 sec. The receipt does warn of that.
4. **Should "Start a fresh day" ask while the sixth receipt offers the pardon?** After five deliveries and a fumble, one click discards a day that could still win a prize.
5. **Should a rollback be able to improve the best day?** The build before pardons shows a pardoned day of 126.74 sec and second prize as 121.74 sec and first prize.
6. **Should a held Escape put a receipt away?** If it closes Help and is held until it repeats, it also dismisses the receipt behind, and that customer's pardon can no longer be begged. A held ↑ is ignored.
7. **May a copy of a tab have its own pardon?** A tab that's opened as a copy starts with the same day, and its pardon still to be had. So a player can keep spare copies to fall back on.
