# Reviews

## 2027-01-08, of 1d4839a

**Tried,** in the simulated browser or Chromium: 150 generated books against a separate model of README.md's reckoning (standings, ranking, sparing, the batches marked and the day's total all agreed); double taps on the keys, the menu, the question after a rest and Put back; full storage; copies that were cut short, empty or opened twice; two tabs; odd names; midnight; wrong dates; the Ledger's sorting and paging; a small phone's screen; and 12,000 trays in 205 batches. Not tried: a real phone, opening without a network, and two saves at one instant.

The cases begin from TICKET.md's book: Ash, Birch, Cedar and Dale, with no place empty, 10 blocks arriving, Places on the shelves blank, and the advice "Clear Ash." Today is March 1.

### Bugs

1. **Writing in an old batch cancels tomorrow's delivery.**
   - Input: Shelve a batch, named Oak, of 12 blocks. Tick "It had fruited before I began this book", give February 20 for Last picked on, and write it in.
   - Right: 10 blocks are still arriving, and the advice is still to clear Ash. Oak was already fruiting on her shelves, so it can't be the delivery, and SPEC.md has her see "which batch to clear for the blocks arriving tomorrow".
   - Seen: Blocks arriving goes blank with no notice, and the advice is "No blocks are due. Ash earns least, at 30% of fresh." It's the same in a new book, if she gives the delivery first and then writes in her old batches.
2. **A yes that was meant for one book is written in another.** This one is small, and Put back mends it.
   - Input: save a copy, weigh 777 g to Cedar, and press Clear on Ash's row. With that question open, open the copy in a second tab and press Replace it. Then press Clear it in the first tab.
   - Right: nothing is written, and the page says so. README.md: "If another tab has changed a batch or opened another book, a tap that was meant for the old one writes nothing and says so."
   - Seen: "Ash is cleared.", and it's cleared in the copy that has just been opened. Add tray goes through in the same way.

### For the owner to decide

Each was seen, and none breaks a written rule. The first four can lead to the wrong batch being cleared.

1. **Should a tray just after Picked clean be asked about?** Birch gives 6,000 g in flush II and stands at 37.5, the best on the shelves. Press Picked clean, and weigh a missed 100 g the next morning. With no question, that becomes a flush III of one day. Four days later Birch stands at 1.3, or 4% of fresh, and the advice is "Clear Birch."
2. **Should a first flush on the day of shelving count as fresh?** The form suggests today. Write in Oak, of 10 blocks, without correcting that, weigh 4,000 g and press New flush. Oak is at 775%, the fresh average goes from 40.0 to 51.6, and Birch from earning to slowing. Correcting the label mends it, but nothing prompts her to.
3. **Should a tray that's dated in the future count?** Limits gives the harm to its own batch, but it reaches them all. Give Cedar 500 g dated a year ahead, and five days on weigh it 300 g and press New flush. The fresh average falls to 6.3. Ash is then "Earning" at 190%, and the advice is to clear Cedar. Only undoing every tray since removes it. A Keep that's dated ahead also wakes on that date, as Limits says.
4. **Should an old batch that's entered in mid-flush wait four weeks?** One that gave 20 g and nothing more was still Unranked 27 days later, as Limits says, so it's never the one advised.
5. **Should the page warn of room that it has only guessed?** With Places on the shelves blank, shelve 10 blocks, clear Ash and type 10 arriving. It says "There is room", though the shelves are full. README.md warns of this, and the page doesn't.
6. **Should opening a copy keep the book that it replaces?** Her trays since the copy are gone for good, though an unreadable book is saved to a file first. The question's count can be stale too: it still said "Yours has 8 trays" after another tab had weighed a ninth, and yes took both.
7. **Should more mistaken batches be able to be struck out?** One with a tray can't be until every later tray, of any batch, is undone, and the refusal just says "Undo them". One that was cleared and then written in again under the same name can't be put back, and so can't be struck out, while the right one has that name.
8. **Should a sheet close when its batch is swapped?** If another tab strikes out Elm and writes in Fir while this one sleeps, Elm's sheet turns into Fir's with 50 g still thumbed in, as Limits says.
9. **Should names that look alike be refused?** "Rack 2" typed with one space and with two are both accepted, and are drawn the same. The advice and Undo give only the name.

## 2027-01-08, a second look, of a4a7b9b

The code is the same as in the review above, so its two bugs and nine questions stand.

**Tried,** mostly on the released site in Chromium, with touch, and found sound:

- Opening and weighing with the server gone, at the site's top and in a folder, and a new build arriving over an old one.
- Killing the browser 0.1 to 8 seconds after a tray, which lost none. A frozen tab, storage that's blocked, and storage that fills and is then freed.
- 80 generated books against a separate model of the Ledger's rows and the due days, and 200 generated steps of shelving, striking out, clearing, putting back and correcting against a model of Make Room's three counts. All agreed.
- Fast thumbing, a thumb that slides, Escape through two dialogs, odd counts and dates in the label's form, six browser languages, dark mode and a phone on its side.
- Five years of 35,584 trays in 1,000 batches. With the processor slowed four times, a tray took a second to add. A double tap on Undo still took one tray from a book of about that size.

Not tried: a real phone and its on-screen keyboard, and any browser but Chromium.

The cases begin from the same book as above.

### Bugs

1. **Changing the first digit of a count in Make Room loses its zeros.** This one is small, since the wrong number is in sight and typing it afresh mends it.
   - Input: with 50 for Places on the shelves, tap the middle of that field, which puts the caret between the digits. Press Backspace, and type 6.
   - Right: 60, as in any other field, such as Blocks shelved. The advice is then "There is room for the 10 blocks arriving."
   - Seen: the 0 goes with the 5, and 6 is saved. The advice is "Clear Ash and Dale. You will still be 29 places short…". In the same way, changing 105 to 205 gives 25, and changing Blocks arriving from 10 to 20 gives 2, so she's told to clear only Ash, where Dale has to go too.

### For the owner to decide

Each was seen, and none breaks a written rule. The first three change which batches she's told to clear.

1. **Should a failed batch count in the fresh average?** Elm has 20 blocks, and was shelved 25 days ago. Weigh it 30 g, and clear it. The fresh average falls from 40.0 to 15.0, Ash goes from 30% to "Earning" at 80%, and with no place empty, "no batch is worth clearing yet". Had Elm given nothing, the average would have stayed at 40.0. Only undoing that tray, and every tray since, takes it out.
2. **Should a straggler silence the question about a new flush?** Type 20 for Blocks arriving, give Ash 50 g and answer "No, still flush II". Three days later, weigh it 3,000 g. With no question, that joins the finished flush II. Ash stands at 53%, isn't spared as being picked, and is stamped "To clear" that morning. Had she pressed New flush first, it would be spared, and earning at 94%.
3. **Should correcting a new batch's count correct Blocks arriving?** Give 45 for Places on the shelves, and clear Ash. Write in the delivery as 1 block by a slip, and correct the label to 10. The advice is "Clear Dale. That makes room for the 9 blocks arriving.", though they've all come.
4. **Should the sheet's Undo appear under her thumb?** On a screen of 390 by 844, it opens over the middle of Ash's card. Tap there twice, 0.3 seconds and 30 pixels apart, and Cedar's 400 g is removed, with a notice but no way to redo it. At 360 by 800, Close lies over The Pick's Undo, and does the same. Taps up to 20 pixels apart did no harm.
5. **Should a decimal point be turned down in words?** It's skipped in silence. On a keyboard, 412.5 and Enter adds a tray of 4,125 g, and 12.5 in Blocks arriving is 125.
6. **Should a reload warn of a weight that wasn't added?** Closing the sheet does, but a reload drops it with no word.
7. **Is it enough that two tabs can each miss the other's trays?** Of ten pairs added at one instant, one of each was lost with no warning, as Limits says. And if storage is full for one tab's tray, and another tab saves once it's freed, the first goes on saying that it isn't saving, and never shows the other's tray. Reloading it loses its own.
