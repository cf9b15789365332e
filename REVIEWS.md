# Reviews

## 2027-01-08, of 91890fe

I played the built page in Chromium by mouse, keys and touch, at desktop and phone sizes.

These went as they should:

- A whole day with a pardon, which took the ticket's 126.74 sec and was the best after a reload.
- Thirteen days of random coins, leans, pardons, call-backs, reloads and changes of packet. The money balanced throughout, each ledger added up to its day, and the floors held just what the ledgers had spilled.
- Help and the fresh-day question over a receipt, keys let go behind Help or on a disabled button, a double tap on "Cash up", and storage that's blocked.
- An earlier build's save of 20,000 coins and 2,000 tries, which opened in 2 seconds.

### Bugs

**1. The browser's Back button gives a day a second pardon, and loses the customers served since.**

- Input, all in one tab: open for the day, deliver Mrs Pym's thrifty handful (TICKET.md), and put her receipt away. Go to another site, and return to the game by its address, as a bookmark would. Let Miss Lavender give up, and beg her pardon. Deliver her thrifty handful and Nanny Oakes's. Lady Thrupp is now waiting, at 55.63 sec, with "Pardon used". Press Back twice.
- Right: the same day, with Lady Thrupp waiting at 55.63 sec and the pardon used. README.md gives each tab one day, and the ticket says that no day has more than one pardon.
- Seen: Miss Lavender is waiting at 13.58 sec, with "Pardon to be had", and nothing warns of it. I let her give up again, and begged a second pardon. That replaced the saved day: after a reload it stood at 18.58 sec, and both deliveries were gone.
- It also happens with one press of Back, after opening the game under another address such as `/?again`. There I begged Miss Lavender's pardon, went back, and begged Mrs Pym's. It needs the browser to have kept the earlier page for Back, which Chromium did each time.

**2. A lean that's held on the shop as the ledger opens stays on, so later cups steer themselves.**

- Input: in a day's sixth flight, hold the mouse button on the left of the shop, and press Escape. Let go of the button. Start a fresh day, make up Mrs Pym's change in coppers, let fly, and touch nothing.
- Right: nothing is held, so the cup hangs plumb and stops at the first fork, as README.md says. It does when the same is done in the fifth flight.
- Seen: the cup takes every fork by itself, and is Delivered in 18.26 sec. Single orders lean by themselves too.
- Pressing Enter on "Cash up" with the button still held does the same, and so does Escape with a finger on the shop. A click on the shop frees the mouse's lean, but a tap doesn't free the finger's.

### For the owner to decide

README.md gives the first five, or the rule that leads to them. I saw each on the page.

1. **Should a pardon outlast full storage?** With the tab's storage full, I begged Mrs Pym's pardon, delivered her change and reloaded. She was back at "Gave up", at 48.00 sec, with "Pardon to be had". The page had said that it couldn't save, but the browser didn't ask before the reload. The ticket allows one pardon "whatever I reload".
2. **Should a win that couldn't be saved be tried again after a reload?** I won in 121.74 sec while the browser refused to store wins, and reloaded in spite of its question. With saving working again, the ledger still showed that day and its first prize, but there was no best day.
3. **Should a pardon make spills good?** The ticket says that it costs 5 seconds, and leaves the till "as it was then". When Lady Thrupp's only farthing was spilled, it cost 15, with a second trip to the safe, and took her from 61.95 to 76.95 sec. The receipt does warn of that.
4. **Should "Start a fresh day" ask while the sixth receipt offers the pardon?** After five deliveries and a fumble, one click discards a day that could still win a prize.
5. **Should a rollback be able to improve the best day?** The build before pardons shows a pardoned day of 126.74 sec and second prize as 121.74 sec and first prize.
6. **Should a held Escape put a receipt away?** If it closes Help and is held until it repeats, it also dismisses the receipt behind, and that customer's pardon can no longer be begged. A held ↑ is ignored.
7. **May a copy of a tab have its own pardon?** A tab that's opened as a copy starts with the same day, and its pardon still to be had. So a player can keep spare copies to fall back on.

## 2027-01-08, of 43ea070

The code is the same as in the review above, so I looked at what it left: single orders, the advice, small screens, and what a browser can do to a page. I used the built page in headless Chromium, with touch emulated.

These went as they should:

- About 4,500 random clicks, double clicks, taps, keys, resizes and reloads. Nothing panicked, and the day's money always balanced.
- The advice for all 278 handfuls that the single orders' tills can make, steered as Miss Tippet steers. I flew these in a test, and not on the page.
- The fullest receipt and the ledger's width in 20 windows, from 320 by 568 to 1920 by 1000. A second tap on "Cash up" missed "Start a fresh day" in all 18 that I tried.
- Two tabs in their sixth flights at once, which agreed on the best day. A page that Back restored showed the try and spills that another tab had saved meanwhile.
- Spilling onto a floor of 20,000 coins, with 2,000 tries saved. The longest frame took 0.15 seconds.
- Plain HTTP, a subfolder, dark mode, clearing the site's data in mid-flight, tabbing through a day's page, and W or ↑ behind Help and the fresh-day question.

### Bugs

Both are minor, and neither loses anything that's saved.

**1. After the browser's graphics restart, spilled coins vanish from the floor until a reload.**

- Input: at Early Ribbon, make up in coppers, let fly, and lean left and right by turns, 1.2 seconds each, until three pennies have fallen. Call the cup back. Restart the browser's GPU process, as a driver's reset would. Then make up in silver, let fly, and hold →.
- Right: the three pennies lie beside the first right branch, as they do in the same flight before the restart. SPEC.md says that spilled coins stay on the floor.
- Seen: the carpet is bare, while the page says "On the floor for good: 3d". Changing packet and coming back doesn't help, but a reload does. A heap does show again if it grows to a size that hasn't been drawn before.
- The shop and the map go blank at the restart too. The shop comes back when the coins are changed, and the map when the packet is.
- It needs canvases that the GPU draws. I started Chromium with `--use-gl=angle --use-angle=swiftshader --enable-unsafe-swiftshader --enable-gpu-rasterization --ignore-gpu-blocklist`, and sent it the DevTools command `Browser.crashGpuProcess`.

**2. A key that's held as the page is left stays held on coming back, so later cups steer themselves.**

- Input: come to the game from another page. At Early Ribbon, make up in silver, let fly, and hold ←. Press the mouse's Back button, let go of ←, and go Forward. Press Escape, let fly again, and touch nothing.
- Right: nothing is held, so the cup hangs plumb and stops at the first fork, as README.md says.
- Seen: the cup takes every fork by itself, and is Delivered in 15.05 sec with second prize. Pressing ← again frees it.
- The earlier review's second bug looks the same, but this one is a key, and needs neither a day nor the ledger. It needs the browser to have kept the page, which Chromium did both times.

### For the owner to decide

I saw each of these on the page.

1. **Should a day's receipt ignore taps for a moment after it appears?** Its buttons come up where a thumb leans. At 390 by 800, I tapped the shop's lower right twice a second through a flight, and a tap put the receipt away after 0.17 seconds. After a fumble, a tap there loses that customer's offer of a pardon, and one at the bottom middle spends the day's pardon.
2. **Should "Call back" lie on the half of the shop that leans right?** In a day, one tap on it cost Mrs Pym's flight, 48 seconds and the prize, with no question and no pardon.
3. **Should a day's advice fault Miss Tippet's own pick?** With her picks for the first four customers, Lady Thrupp's flight is told "Sow thinly. This variety comes up sooner with less copper", though she'd deliver nothing in that till sooner. README.md does say that the advice is the single order's.
4. **Should leaving the page call back a day's cup?** A reload does. Going to another page and pressing Back carries on with the flight at once, from where it was.
