# Reviews

## 2027-01-08, at 7bb314c
Two bugs, both in the tickets command. I found no wrong food or price in an export.

### What I tried
- 2,500 random kitchens with lists of up to 12, each with and without marks, on 12 services. There was no panic, blank name, sold-out name, id that changed its food, or dish lost to a higher max_depth. Each menu had as many orders as the kitchen. Random orders, by id and by name, got valid tickets at the kitchen's price.
- Odd values for `sold_out`, prices, bounds, quantities and notes, odd names, and other encodings.
- Files given by pipes and links, an export inside another, six exports to one folder at once, catalogs cut short or swapped, and a full disk for the output.
- Large input: 2,000 wines, 12 of 60 donuts, pizzas five levels deep, and the largest limits, each in under 5 seconds. Ten dishes of 111,110 options took 30 seconds and 1.5 GB, and 300,000 orders took 44 seconds.

### Bugs
Both start with `tmp/main example/kitchen.toml example/services.toml old`.

**1. Tickets that can't be written are lost without a word, if any order is refused or paid wrongly.**

    sed 's/21.40/21.00/' example/orders.toml > orders
    tmp/main tickets orders old > /dev/full    # as on a full disk

- Right: a message that the output couldn't be written, and an exit code that tells this from an ordinary run. The printed tickets are the only result, so without them nothing is cooked. With example/orders.toml itself, the program does say so, and exits with 101.
- Seen: nothing on standard error, and exit code 1, just as when every ticket is printed. It's the same with one good order and one refused, and with 1,999 good orders and one underpaid.
- An export that leaves a dish out loses its printed report in the same way, but report.txt is saved.

**2. A .dat file from another export is taken as this one's, so sold-out food can get a ticket.** That could follow from restoring a damaged file from yesterday's export, or from copying one export over another and stopping part way.

    sed 's/name = "Fries",/name = "Fries", sold_out = true,/' example/kitchen.toml > marked
    tmp/main marked example/services.toml new
    cp old/dashly/burgers.dat new/dashly/
    tmp/main tickets example/orders.toml new

- Right: exit code 2 and no tickets. NOTES.md says that an export "whose data has changed, is unreadable", and that this is "never given as 'no menu'".
- Seen: a ticket for two meals with large fries, and exit code 0, though that export's XML and table have no fries.
- A catalog from an export with the meal at 12.50 gives "Total 27.40, but PAID 21.40" for an order that was paid in full.
- With the menus.dat of an export that had no dashly, `old` gives `REFUSED, no menu dashly/burgers`.

### For the owner to decide
README.md or NOTES.md names each of these, and each could hurt a user.

1. **Marking one small option can take a whole dish off a service.** The ticket only speaks of marks making a dish smaller. At max_depth 1, max_options 4 and max_items_per_dish 8, this bowl becomes 7 items. Mark Fried as sold out, and it's LEFT OUT as taking 10, though the same 7 items less that option would do. The report blames the 9 toppings. It also happens with 21 toppings at 10 to a group, but in none of my random kitchens.

   ```toml
   menus.m = { name = "M", dishes = [{ name = "Bowl", price = 9, choices = ["top"] }] }
   choices.style = { name = "Style", min = 0, options = [{ name = "Fried" }] }
   choices.top = { name = "Toppings", min = 0, max = 3, options = [
     { name = "A" }, { name = "B" }, { name = "C" }, { name = "D" }, { name = "E" },
     { name = "F" }, { name = "G" }, { name = "H" }, { name = "Egg", choices = ["style"] }] }
   ```
2. **An option can vanish with no word in the report.** In the example, make Sauce required, mark both sauces, and remove "Box of fries". Fries leaves the burger meal, the exit code is 0, and the report names only the sauces. This is part of the open question in NOTES.md.
3. **Running tickets twice on one file prints every ticket twice.** A kitchen that adds orders to one file through the day would cook the earlier ones again.
4. **A mark can move a name to other food.** With a dish Fries that has sizes, and a dish "Fries (Size: Large)", marking Large hands that name from the first to the second. An order by name from the earlier menu gets the other dish if it's run against the new export.
5. **An edited XML isn't noticed.** After a price is changed there, tickets still give the old one.

These limits, which the owner has already accepted, are as README.md gives them:
- An item can be priced at -1.00.
- "Cola" and "Cola " can be side by side at different prices, and the table writes 1/2 as it is.
- Names with ": " can make two foods read the same in the table and on a ticket, and a choice named NOTE reads as a note.
- A higher max_options lost a dish in 1 of 2,000 random kitchens.

## 2027-01-08, second review, at 92ecc0e
One new bug: a small menu can take minutes and gigabytes to export. I found no wrong food or price. The two bugs above are still there.

### What I tried
- Limits that a service might really have (up to 5 levels, 10 to 100 options and 100 items), on several thousand dishes of two to four choices, watching the time and the size of the export.
- The report's "it would take N items", for 3,000 random kitchens at 16 pairs of depth and options. Each N under 60 was exact: the dish fits at a limit of N, and not at N - 1.
- An export stopped by SIGINT, SIGTERM or SIGKILL, or by killing its Python. There was no half-made export, and the next run worked and cleared the hidden folder that was left.
- 200 runs of tickets while a link flipped between two exports. None mixed their prices.
- The example's kitchen and orders cut short at every byte, swapped arguments, odd folder names, an empty environment, names that look like formulas, misplaced `priced_by`, and totals beyond 64 bits.

### Bugs
**1. "At least one" of a long list can take two minutes and 11 GB, where half a second gives as few items.** Here 15 salads each have 3 sizes and one or more of 91 toppings, and then one topping sells out. The last line needs that much free memory, so change 15 to 1 to see it in 7 seconds.

```sh
python3 - > salads <<'END'
def each(form, n): return ", ".join(form % (i + 1) for i in range(n))
print('menus.m = { name = "M", dishes = [%s] }' % each('{ name = "Salad %d", price = 9, choices = ["size"] }', 15))
print('choices.size = { name = "Size", then = ["top"], options = [%s] }' % each('{ name = "Size %d" }', 3))
print('choices.top = { name = "Toppings", max = 91, options = [%s] }' % each('{ name = "Topping %d" }', 91))
END
sed 's/"Topping 91"/&, sold_out = true/' salads > marked
echo 'services.s = { max_depth = 3, max_options = 30, max_items_per_dish = 10 }' > three
echo 'services.s = { max_depth = 4, max_options = 30, max_items_per_dish = 10 }' > four
tmp/main salads four before
tmp/main marked three shallow
tmp/main marked four after
```

| Export | Items | Options | XML | Cooks' table | Time | Memory |
|-|-|-|-|-|-|-|
| before | 15 | 10,530 | 0.9 MB | 2.8 MB | 0.4 s | 61 MB |
| shallow | 15 | 8,280 | 0.7 MB | 2.0 MB | 0.5 s | 52 MB |
| after | 15 | 3,853,140 | 329 MB | 1.2 GB | 119 s | 10.7 GB |

- Right: a menu about the size of `shallow`, in about a second. That one has the same orders in the same 15 items, and keeps to the limits in `four`. README.md warns only of many levels of shared choices and of limits far above real ones, and this dish has 276 options.
- Seen: the last row, with exit code 0 and the same report as for `shallow`. The table has more rows than a spreadsheet holds, and a tickets run with one order takes 6 seconds and 2.3 GB. A customer picks "list 1 of 4", then "Size 1 (Toppings: list 1 of 33)", and then among headings such as "30 of Topping 1 to Topping 30 + 30 of Topping 31 to Topping 60 + 0 to 30 of Topping 61 to Topping 90".
- It needs no mark. With 20 such salads of 60 toppings, at 20 to a group, max_depth 3 takes 0.3 seconds, and max_depth 4 takes 41 seconds and 4.4 GB.
- The owner did rule that pages stay unless staggering saves items, but README.md gives the cost of that only as less plain names. A fix may have to change that rule.

### For the owner to decide
README.md or NOTES.md allows each of these, and each could hurt a user.

1. **Nothing limits a menu's size, or warns of it.** Take a deal of any 3 of 12 pizzas, each with 3 sizes and up to 3 of 30 toppings, each on the whole, left or right. At max_depth 3, max_options 100 and max_items_per_dish 100, that one dish takes 60 seconds and 7 GB, and makes 212 MB of XML. The report says only that it "became 60 items". Unlike the bug, I know of no small layout for it, so it may be better left out and explained.
2. **Adding one topping can lose a dish.** At max_depth 1, 10 options and 10 items, "1 to 30" of 30 toppings takes 3 items. Add a 31st and leave `max` at 30, and it's LEFT OUT as taking 648. The report blames the number of options, and doesn't say that raising `max` would bring it back. "At least 2" of 30 is left out too.
3. **A long list gets only one level of headings.** One of 101 wines, at 10 options and 1 item, is LEFT OUT at max_depth 3 and even at 9, though three levels hold 1,000.
4. **Two menus on one service can't use the same ref.** In the example, order 7 for dashly/burgers gets a ticket, and a different order 7 for dashly/chicken gets "already has a ticket". That's as the owner asked. But if a service numbers each brand's orders separately, a paid order goes uncooked, with words that say it's in hand.
5. **An orders file that's still being written can give a ticket without its note.** example/orders.toml, cut just before `note`, gives the ticket without "No salt", and exit code 0.
