# Notes

## Rules that must always hold
1. Whatever a customer orders on a service is one order that the kitchen accepts, with every required choice answered and nothing that's marked as sold out.
2. The customer pays the kitchen's price for that order, to the cent, whatever else is sold out. That's never less than 0.00.
3. If a dish is on a service, every way to order it from the kitchen, with nothing that's sold out, is there too, once.
4. No menu breaks its service's limits.
5. Nothing goes missing without an explanation. The report names each dish that's left out, and each option that marks take off, or something above it.
6. The cooks' table always matches the menu beside it.
7. No two things that a customer sees side by side have the same name, and the names on an order lead the cooks to exactly one row for each of its lines, the same one as its ids do. README.md gives the limits on this.
8. If an item's or a heading's name gives a choice's options, the customer gets one of them, unless that name says that they needn't.
9. A ticket goes by one export, and never mixes two. It's printed only for an order that the exported menu allows, and shows exactly that food, at the kitchen's price when exported.
10. The same food reads the same on a ticket, whichever service it came through, by ids or by names.
11. An order that the menu allows gets its ticket, unless an earlier one in the file got one with the same service, menu and ref, or the run says that it failed.

## Other rules
### Input
- One mistake in any input file stops the whole run. An unknown key and a fraction of a cent are mistakes.
- A dish's own price is required, and can't be negative. A service has to give all three of its limits.
- The key of a menu or a service names a file, so it's made of a-z, 0-9, - and _.
- A name is one line. It can't be repeated among a menu's dishes, a choice's options, or the choices of one dish or option.
- A choice's `max` may be more than its number of options, but its `min` may not.
- A choice that no dish uses may name choices that don't exist, as what follows it.
- A choice with `priced_by` is refused wherever it's used without that choice above it.

### Exports
- Every service gets the same form of XML.
- An option is picked at most once, in the kitchen and on a service.
- An optional choice with no options left isn't asked, but a choice with one left is.
- A level of depth goes unused where using it would take more items.
- A menu whose dishes are all left out is written with no items.
- An option that's sold out or also off gets one line in the report, however many dishes use it, and even if another line reads the same.
- An id changes only where its own name, food or layout does, or that of something above it, so a change of price keeps it. A clash of names changes only the ids of what's renamed, and of what's below that.
- An export's parent folder has to exist. An empty folder is replaced by the new one, so it can't be given as "." or by a link, and may not keep its permissions.

### Tickets
- A menu's .dat from another export is accepted if it's the same, byte for byte, as this export's own.
- If menus.dat lists a menu but has no checksum for it, an order for that menu makes the export unreadable, with advice to export again.
- A text that's one item's id and another's name is ambiguous.
- A note isn't trimmed. It counts as blank if it's blank once its spaces are put in.
- A file with no orders prints nothing and exits with 0, if the export can be read.
