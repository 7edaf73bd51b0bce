# Reviews

## 2027-01-08, of d153150

**No bug found.** All of this was tried on the built page, in Chromium only.

- About 15,000 random steps through the trails, sources and ticks, with the standings, shares and count compared with a separate model. They took in 10% and 11%, 50 and 51 miles, pools and blends.
- Double clicks, changed answers, Undo, a sorted table, odd names, and 200 products of $1,000,000, where no step took a second.
- Leaving a farm's new name by Enter, Tab, mouse and touch. Two tabs, a frozen tab, Back to a cached page, a killed browser, an unreadable save, and saves from two earlier builds.
- Printed sheets, and crates' labels at a phone's width and a desktop's.

### For the owner to decide

Each of these follows README.md, but could hurt a user. The worst is first.

1. **The count can read as complete while a paper is owed.** In the example, tick all five papers. Change the sweet corn's farm from Dunmore Farm to Baker Farm, 20 miles away. It still reads "5 of 5 received", with Baker Farm listed under a ticked "Letter from the other farm", and no warning. Should a tick come off, or be flagged, when a new answer calls for its paper?
2. **One farm's ticks can reach another through a blank name.** In the example, tick all five, clear the farm's name, and choose "Same farm". Type "Dale Farm". Nothing is asked, and Dale Farm has the orchard's answers and "5 of 5 received". Naming an application that never had a name does the same. Asking only once was settled before there were ticks, and their ticket says that they never show in another farm's application.
3. **A rollback can approve what isn't allowed.** In the example, add 30% pears to the apple butter, from someone else's land through a wholesaler: Not allowed. Tick a paper. Open the build from before blends (caf866c), and answer any question. The apple butter is Approved with no warning, and the pears and the tick are still gone once today's build is back.
4. **Added sources follow a product that becomes something else.** Give a $1,000 cider 30% pears from a nearby farm, and then change it to "Cheese or dairy", from our own cows. Once the cows are named the pears return unasked, and $300 of the cheese is bought in. SPEC.md says that a changed answer removes what depended on it. Did the pears depend on its being cider?

### Smaller things

- With 17 or more crops on the farm's own land, the first printed sheet (US Letter) has only the masthead.
- The example's first sheet has the ticks but not the farm's name, which is only on the stall's sign, on the second.
- In a copy where **Remove** did nothing to an added herd, `stet prove` and `stet test` both passed. The committed page does remove it.
