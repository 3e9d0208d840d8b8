# Notes

## Open questions
- Does "unless that takes more items" have to be judged for each list alone, where several that can be staggered are below the same one of a dish's choices? As built they're weighed together, since trying every mix would take too long. So, rarely, one stays unstaggered because staggering them all would take more items. A dish's own choices are each judged alone.

## Rules that must always hold
1. Whatever a customer orders on a service is one order that the kitchen accepts.
2. The customer pays the kitchen's price for that order, to the cent.
3. A customer can't skip a choice that the kitchen requires.
4. If a dish is on a service, every way to order it from the kitchen, with nothing that's sold out, is there too, once.
5. No menu breaks its service's limits.
6. No dish goes missing without an explanation.
7. The cooks' table always matches the menu beside it.
8. No two things that a customer sees side by side have the same name.
9. The names on an order lead the cooks to exactly one row for each of its lines, and so to the same food as its ids do. README.md gives the limits on this.
10. If an item's or a heading's name gives a choice's options, the customer gets one of them, unless that name says that they needn't.
11. No exported order costs less than 0.00.
12. A ticket is printed only for an order that the exported menu allows, and shows exactly that food, at the kitchen's price when exported.
13. The same food reads the same on a ticket, whichever service it came through, by ids or by names.
14. Nothing that's marked as sold out can be ordered from the export, on any service.
15. A mark never changes the price of an order that can still be placed.
16. An order that the menu allows gets its ticket, unless an earlier one in the file got one with the same service, menu and ref, or the run says that it failed.
17. A ticket never mixes two exports.
18. No option that marks take off goes unexplained: the report names it, or something above it.

## Other rules
- Every service gets the one form of XML that README.md shows, and has to say how many items a dish may become.
- An option's price may be negative, as in "No cheese, -0.50", and it's exported as it is.
- An option is picked at most once, in the kitchen and on a service.
- An earlier export is never replaced, since the cooks need its tables until its menus are taken down. A new one appears whole or not at all, and its parent folder has to exist. An empty folder is replaced by the new one, so it can't be given as "." or by a link, and may not keep its permissions.
- An id keeps meaning the same food from one export to the next. It changes only where its own name, food or layout does, or that of something above it, so a change of price keeps it. A clash of names changes only the ids of what's renamed, and of what's below that.
- One mistake in any input file stops the whole run. An unknown key and a fraction of a cent are mistakes.
- A dish's own price is required, and can't be negative.
- The key of a menu or a service names a file, so it's made of a-z, 0-9, - and _.
- A name is one line. It can't be repeated among a menu's dishes, a choice's options, or the choices of one dish or option.
- A choice's `max` may be more than its number of options, but its `min` may not. Sold-out options count for that.
- A mark never lowers a choice's `min`. An optional choice with no options left isn't asked, and a choice with one left still is.
- The report has a "Sold out" line for each mark, and an "Also off" line for each option that's off with a short choice, even if two of them read the same.
- A choice that no dish uses may name choices that don't exist, as what follows it.
- A choice with `priced_by` is refused wherever it's used without that choice above it.
- Raising max_depth never leaves out a dish that fitted. A level goes unused where using it would take more items.
- A menu whose dishes are all left out is still written, with no items.
- An export that has lost a menu's data for tickets, or whose data has changed, is unreadable. That's noticed only if an order names the menu, and it's never given as "no menu".
- A menu's .dat from another export is accepted if it's the same, byte for byte, as this export's own.
- Tickets go by the menu as it was exported, so editing or removing its XML or its table doesn't change them.
- A text that's one item's id and another's name is ambiguous.
- A note isn't trimmed. It counts as blank if it's blank once its spaces are put in.
- Exit code 101 is for what's printed, even to a reader that stops early, as `head` does. An export's folder that can't be written still gives 3.
- A file with no orders prints nothing and exits with 0, if the export can be read.
