# Reviews

## 2027-01-08, of 1d4839a

**Tried,** in the simulated browser or Chromium: 150 generated books against a separate model of README.md's reckoning (standings, ranking, sparing, the batches marked and the day's total all agreed); double taps on the keys, the menu, the question after a rest and Put back; full storage; copies that were cut short, empty or opened twice; two tabs; odd names; midnight; wrong dates; the Ledger's sorting and paging; a small phone's screen; and 12,000 trays in 205 batches. Not tried: a real phone, opening without a network, and two saves at one instant.

The cases begin from TICKET.md's book: Ash, Birch, Cedar and Dale, with no place empty, 10 blocks arriving, Places on the shelves blank, and the advice "Clear Ash." Today is March 1.

### Bugs

1. **Writing in an old batch cancels tomorrow's delivery.**
   - Input: Shelve a batch, named Oak, of 12 blocks. Tick "It had fruited before I began this book", give February 20 for Last picked on, and write it in.
   - Right: 10 blocks are still arriving, and the advice is still to clear Ash. Oak was already fruiting on her shelves, so it can't be the delivery, and SPEC.md has her see "which batch to clear for the blocks arriving tomorrow".
   - Seen: Blocks arriving goes blank with no notice, and the advice is "No blocks are due. Ash earns least, at 30% of fresh." It's the same in a new book, if she gives the delivery first and then writes in her old batches.
2. **A yes that was meant for one book is written in another.** This one is small, and Put back mends it.
   - Input: save a copy, weigh 777 g to Cedar, and press Clear on Ash's row. With that question open, open the copy in a second tab and press Replace it. Then press Clear it in the first tab.
   - Right: nothing is written, and the page says so. README.md: "If another tab has changed a batch or opened another book, a tap that was meant for the old one writes nothing and says so."
   - Seen: "Ash is cleared.", and it's cleared in the copy that has just been opened. Add tray goes through in the same way.

### For the owner to decide

Each was seen, and none breaks a written rule. The first four can lead to the wrong batch being cleared.

1. **Should a tray just after Picked clean be asked about?** Birch gives 6,000 g in flush II and stands at 37.5, the best on the shelves. Press Picked clean, and weigh a missed 100 g the next morning. With no question, that becomes a flush III of one day. Four days later Birch stands at 1.3, or 4% of fresh, and the advice is "Clear Birch."
2. **Should a first flush on the day of shelving count as fresh?** The form suggests today. Write in Oak, of 10 blocks, without correcting that, weigh 4,000 g and press New flush. Oak is at 775%, the fresh average goes from 40.0 to 51.6, and Birch from earning to slowing. Correcting the label mends it, but nothing prompts her to.
3. **Should a tray that's dated in the future count?** Limits gives the harm to its own batch, but it reaches them all. Give Cedar 500 g dated a year ahead, and five days on weigh it 300 g and press New flush. The fresh average falls to 6.3. Ash is then "Earning" at 190%, and the advice is to clear Cedar. Only undoing every tray since removes it. A Keep that's dated ahead also wakes on that date, as Limits says.
4. **Should an old batch that's entered in mid-flush wait four weeks?** One that gave 20 g and nothing more was still Unranked 27 days later, as Limits says, so it's never the one advised.
5. **Should the page warn of room that it has only guessed?** With Places on the shelves blank, shelve 10 blocks, clear Ash and type 10 arriving. It says "There is room", though the shelves are full. README.md warns of this, and the page doesn't.
6. **Should opening a copy keep the book that it replaces?** Her trays since the copy are gone for good, though an unreadable book is saved to a file first. The question's count can be stale too: it still said "Yours has 8 trays" after another tab had weighed a ninth, and yes took both.
7. **Should more mistaken batches be able to be struck out?** One with a tray can't be until every later tray, of any batch, is undone, and the refusal just says "Undo them". One that was cleared and then written in again under the same name can't be put back, and so can't be struck out, while the right one has that name.
8. **Should a sheet close when its batch is swapped?** If another tab strikes out Elm and writes in Fir while this one sleeps, Elm's sheet turns into Fir's with 50 g still thumbed in, as Limits says.
9. **Should names that look alike be refused?** "Rack 2" typed with one space and with two are both accepted, and are drawn the same. The advice and Undo give only the name.
