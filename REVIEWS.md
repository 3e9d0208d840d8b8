# Reviews

## 2027-01-08, at 7bb314c
Two bugs, both in the tickets command. I found no wrong food or price in an export.

### What I tried
- 2,500 random kitchens with lists of up to 12, each with and without marks, on 12 services. There was no panic, blank name, sold-out name, id that changed its food, or dish lost to a higher max_depth. Each menu had as many orders as the kitchen. Random orders, by id and by name, got valid tickets at the kitchen's price.
- Odd values for `sold_out`, prices, bounds, quantities and notes, odd names, and other encodings.
- Files given by pipes and links, an export inside another, six exports to one folder at once, catalogs cut short or swapped, and a full disk for the output.
- Large input: 2,000 wines, 12 of 60 donuts, pizzas five levels deep, and the largest limits, each in under 5 seconds. Ten dishes of 111,110 options took 30 seconds and 1.5 GB, and 300,000 orders took 44 seconds.

### Bugs
Both start with `tmp/main example/kitchen.toml example/services.toml old`.

**1. Tickets that can't be written are lost without a word, if any order is refused or paid wrongly.**

    sed 's/21.40/21.00/' example/orders.toml > orders
    tmp/main tickets orders old > /dev/full    # as on a full disk

- Right: a message that the output couldn't be written, and an exit code that tells this from an ordinary run. The printed tickets are the only result, so without them nothing is cooked. With example/orders.toml itself, the program does say so, and exits with 101.
- Seen: nothing on standard error, and exit code 1, just as when every ticket is printed. It's the same with one good order and one refused, and with 1,999 good orders and one underpaid.
- An export that leaves a dish out loses its printed report in the same way, but report.txt is saved.

**2. A .dat file from another export is taken as this one's, so sold-out food can get a ticket.** That could follow from restoring a damaged file from yesterday's export, or from copying one export over another and stopping part way.

    sed 's/name = "Fries",/name = "Fries", sold_out = true,/' example/kitchen.toml > marked
    tmp/main marked example/services.toml new
    cp old/dashly/burgers.dat new/dashly/
    tmp/main tickets example/orders.toml new

- Right: exit code 2 and no tickets. NOTES.md says that an export "whose data has changed, is unreadable", and that this is "never given as 'no menu'".
- Seen: a ticket for two meals with large fries, and exit code 0, though that export's XML and table have no fries.
- A catalog from an export with the meal at 12.50 gives "Total 27.40, but PAID 21.40" for an order that was paid in full.
- With the menus.dat of an export that had no dashly, `old` gives `REFUSED, no menu dashly/burgers`.

### For the owner to decide
README.md or NOTES.md names each of these, and each could hurt a user.

1. **Marking one small option can take a whole dish off a service.** The ticket only speaks of marks making a dish smaller. At max_depth 1, max_options 4 and max_items_per_dish 8, this bowl becomes 7 items. Mark Fried as sold out, and it's LEFT OUT as taking 10, though the same 7 items less that option would do. The report blames the 9 toppings. It also happens with 21 toppings at 10 to a group, but in none of my random kitchens.

   ```toml
   menus.m = { name = "M", dishes = [{ name = "Bowl", price = 9, choices = ["top"] }] }
   choices.style = { name = "Style", min = 0, options = [{ name = "Fried" }] }
   choices.top = { name = "Toppings", min = 0, max = 3, options = [
     { name = "A" }, { name = "B" }, { name = "C" }, { name = "D" }, { name = "E" },
     { name = "F" }, { name = "G" }, { name = "H" }, { name = "Egg", choices = ["style"] }] }
   ```
2. **An option can vanish with no word in the report.** In the example, make Sauce required, mark both sauces, and remove "Box of fries". Fries leaves the burger meal, the exit code is 0, and the report names only the sauces. This is part of the open question in NOTES.md.
3. **Running tickets twice on one file prints every ticket twice.** A kitchen that adds orders to one file through the day would cook the earlier ones again.
4. **A mark can move a name to other food.** With a dish Fries that has sizes, and a dish "Fries (Size: Large)", marking Large hands that name from the first to the second. An order by name from the earlier menu gets the other dish if it's run against the new export.
5. **An edited XML isn't noticed.** After a price is changed there, tickets still give the old one.

These limits, which the owner has already accepted, are as README.md gives them:
- An item can be priced at -1.00.
- "Cola" and "Cola " can be side by side at different prices, and the table writes 1/2 as it is.
- Names with ": " can make two foods read the same in the table and on a ticket, and a choice named NOTE reads as a note.
- A higher max_options lost a dish in 1 of 2,000 random kitchens.
