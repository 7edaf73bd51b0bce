# Reviews

## 2027-01-08, of d153150

**No bug found.** All of this was tried on the built page, in Chromium only.

- About 15,000 random steps through the trails, sources and ticks, with the standings, shares and count compared with a separate model. They took in 10% and 11%, 50 and 51 miles, pools and blends.
- Double clicks, changed answers, Undo, a sorted table, odd names, and 200 products of $1,000,000, where no step took a second.
- Leaving a farm's new name by Enter, Tab, mouse and touch. Two tabs, a frozen tab, Back to a cached page, a killed browser, an unreadable save, and saves from two earlier builds.
- Printed sheets, and crates' labels at a phone's width and a desktop's.

### For the owner to decide

Each of these follows README.md, but could hurt a user. The worst is first.

1. **The count can read as complete while a paper is owed.** In the example, tick all five papers. Change the sweet corn's farm from Dunmore Farm to Baker Farm, 20 miles away. It still reads "5 of 5 received", with Baker Farm listed under a ticked "Letter from the other farm", and no warning. Should a tick come off, or be flagged, when a new answer calls for its paper?
2. **One farm's ticks can reach another through a blank name.** In the example, tick all five, clear the farm's name, and choose "Same farm". Type "Dale Farm". Nothing is asked, and Dale Farm has the orchard's answers and "5 of 5 received". Naming an application that never had a name does the same. Asking only once was settled before there were ticks, and their ticket says that they never show in another farm's application.
3. **A rollback can approve what isn't allowed.** In the example, add 30% pears to the apple butter, from someone else's land through a wholesaler: Not allowed. Tick a paper. Open the build from before blends (caf866c), and answer any question. The apple butter is Approved with no warning, and the pears and the tick are still gone once today's build is back.
4. **Added sources follow a product that becomes something else.** Give a $1,000 cider 30% pears from a nearby farm, and then change it to "Cheese or dairy", from our own cows. Once the cows are named the pears return unasked, and $300 of the cheese is bought in. SPEC.md says that a changed answer removes what depended on it. Did the pears depend on its being cider?

### Smaller things

- With 17 or more crops on the farm's own land, the first printed sheet (US Letter) has only the masthead.
- The example's first sheet has the ticks but not the farm's name, which is only on the stall's sign, on the second.
- In a copy where **Remove** did nothing to an added herd, `stet prove` and `stet test` both passed. The committed page does remove it.

## 2027-01-08, a second review, of ecdb2bd

**No bug found.** This one looked where the first didn't, on the built page, again in Chromium only.

- **Saving:** storage that's full or blocked, which both get a warning. Real saves from two older builds (f7e9459 and ce9eed2), with the browser killed just after the upgrade. Two crashes in a row after starting another farm, on plain HTTP too.
- **Two tabs:** about 6,000 random clicks and entries, passing between the tabs with questions, dialogs and Undo left open. Nothing panicked, and the two stalls always agreed. Also ticks in both at nearly the same moment, and a half-typed price when the other tab starts another farm.
- **Input:** held keys, double taps, Japanese input, a pointer resting on a suggestion, distances up to 2^63 and beyond, and plurals. Nine removals at once, all undone.
- **Cut it to** on 60 random blends with top-ups, compared with trying every amount.
- **Looks:** the labels of 120 random stalls at six widths, none with a top or bottom cut. Large type, dark mode, forced colors, a 320-pixel screen, and printing from the Trails step or with Undo showing.

### For the owner to decide

The four questions above are still open. These two are new, and neither goes against README.md.

5. **A forgotten "Replace this application?" erases a later farm's.** Press **New application**, and leave the question open. In a second tab, begin Dale Farm, trace its eggs and tick its paper. Back in the first, press **Replace it**: Dale Farm is erased in both. The question names no farm, though Dale's stall shows behind it. Should it be withdrawn when another tab changes the farm, as "Is this the same farm?" is?
6. **A wholesaler's fruit is approved at 10%.** In the example, buy in 11% of the peaches from a wholesaler: Not allowed. Change that to 10%. They're Approved and "Grown here", with the wholesaler struck out under "Set aside". Nobody is asked where so small a top-up came from. Should they be?

### Smaller things

- A narrow crate can cut off its sales with no ellipsis, so $100,000 reads "$100,00". To see it, list products of $450,000, $100,000, $25,000, $600,000, $100,000 and $600,000, in a window of 1280 by 800. Five-figure amounts only touched the label's edge.
- On a 320-pixel phone, the Products table shows one letter of each name. At 360, the example has two rows of "Sweet …" and two of "Apple …", each with its own Remove.
- With forced colors, as in Windows' high contrast, the crates, the bar and its key lose all their shading. The figures and notes remain.
- "Cosmos" and "cosmoses" are two crops, though the plural is regular. So are "plums" with and without a pasted zero-width space. The questions are just asked again.
