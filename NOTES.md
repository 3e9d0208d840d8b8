# Notes

## Open questions
- May an item's own price be below 0.00, if no order for it is? A 1.00 wrap with a Small at -2.00 and a required filling at 3.00 can become the item "Wrap (Size: Small)" at -1.00. It's exported, since its cheapest order costs 2.00, but a service might not accept it.
- Should a dish be staggered just to avoid names such as "list 1 of 2"? One that takes 6 items by pages, and 6 or 8 by staggering, keeps its pages and its ids, since a layout stays where it takes as few items. Staggering would give it plainer names.

## Rules that must always hold
1. Whatever a customer orders on a service is one order that the kitchen accepts.
2. The customer pays the kitchen's price for that order, to the cent.
3. A customer can't skip a choice that the kitchen requires.
4. If a dish is on a service, every way to order it from the kitchen is there too, once.
5. No menu breaks its service's limits.
6. No dish goes missing without an explanation.
7. The cooks' table always matches the menu beside it.
8. No two things that a customer sees side by side have the same name.
9. The names on an order lead the cooks to exactly one row for each of its lines, and so to the same food as its ids do. README.md gives the limits on this.
10. If an item's or a heading's name gives a choice's options, the customer gets one of them, unless that name says that they needn't.
11. No exported order costs less than 0.00.

## Other rules
- Every service gets the one form of XML that README.md shows, and has to say how many items a dish may become.
- An option's price may be negative, as in "No cheese, -0.50", and it's exported as it is.
- An option is picked at most once, in the kitchen and on a service.
- An earlier export is never replaced, since the cooks need its tables until its menus are taken down. A new one appears whole or not at all, and its parent folder has to exist. An empty folder is replaced by the new one, so it can't be given as "." or by a link, and may not keep its permissions.
- An id keeps meaning the same food from one export to the next. It changes only where its own name, food or layout does, or that of something above it, so a change of price keeps it. A clash of names changes only the ids of what's renamed, and of what's below that.
- One mistake in either input file stops the whole run. An unknown key and a fraction of a cent are mistakes.
- A dish's own price is required, and can't be negative.
- The key of a menu or a service names a file, so it's made of a-z, 0-9, - and _.
- A name is one line. It can't be repeated among a menu's dishes, a choice's options, or the choices of one dish or option.
- A choice's `max` may be more than its number of options, but its `min` may not.
- A choice that no dish uses may name choices that don't exist, as what follows it.
- A choice with `priced_by` is refused wherever it's used without that choice above it.
- Items with names such as "Meal (Side: list 1 of 2)" are made only for a dish that would be left out with neither such pages nor staggering. If staggering alone fits it, in fewer items than pages alone, it gets no pages.
- A choice keeps its unstaggered layout, with all that's below it, unless staggering gives it fewer items, or fewer entries in the group above it.
- Raising max_depth never leaves out a dish that fitted. A level goes unused where using it would take more items.
- A menu whose dishes are all left out is still written, with no items.
