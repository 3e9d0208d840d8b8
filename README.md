# Delivery Menu Flattener

Turns a kitchen's nested menus into the shallower XML menus that delivery services accept, with the same orders at the same prices, and writes a table that translates orders back for the cooks. It can then turn the services' orders into kitchen tickets. It's written in Stet, and calls Python's `tomllib` and `xml.etree.ElementTree` in a sandbox.

    stet build    # needs Python 3.11 or later, and a C compiler
    tmp/main example/kitchen.toml example/services.toml tmp/export
    tmp/main tickets example/orders.toml tmp/export

Keep the folder main.foreign beside the program. An export's last argument is a new or empty folder, since the cooks need an earlier export's tables until its menus are taken down. It appears whole or not at all, and gets SERVICE/MENU.xml, the cooks' SERVICE/MENU.csv, some .dat files for tickets, and report.txt, which is also printed. Here is part of it:

    eatnow/burgers: 2 of 2 dishes exported
      Burger meal became 3 items.
    textabite/burgers: 1 of 2 dishes exported
      Burger meal is LEFT OUT: it would take 28 items (the limit is 10).
        Side splits it 7 ways, because the service has no options.
        Extras splits it 4 ways, because the service has no options.

The exit code is 0 if every dish was exported, 1 if the menus were written but a dish was left out, 2 for bad input, and 3 if the folder couldn't be written. If either command can't print all of its output, as on a full disk or a closed pipe, it says so on standard error and exits with 101, whatever became of the dishes or the orders. A saved export stays.

## The kitchen's file
```toml
[menus.burgers]
name = "Burger Barn"
dishes = [{ name = "Burger meal", price = 9.50, choices = ["side"] }]

[choices.side]
name = "Side"
options = [{ name = "Fries", choices = ["size"] }, { name = "Salad", price = 0.75 }]

[choices.size]
name = "Size"
then = ["sauce"]    # asked after any of these options
options = [{ name = "Small" }, { name = "Large", price = 1.20 }]

[choices.sauce]
name = "Sauce"
min = 0             # min and max are 1 unless you set them
priced_by = "size"  # a choice that leads to this one
options = [{ name = "Aioli", prices = { Small = 0.40, Large = 0.65 } }]
```
An option's price is added to the dish's, and one with no price is free. Where `prices` leaves a size out, `price` has to cover it.

An option's price may be negative. But a dish whose cheapest valid order costs less than 0.00 is bad input, whatever the services, and nothing is written:

    flatten-menus: kitchen.toml: menus.lunch: Burger: its cheapest order costs -3.00

An item's own price may still be negative, which a service might not accept. A 1.00 wrap with a Small at -2.00 and a required filling at 3.00 can become the item "Wrap (Size: Small)" at -1.00.

### Sold out
```toml
options = [{ name = "Fries", sold_out = true }, { name = "Salad" }]
```
`sold_out` is true or false, and false unless you set it. Only an option may have it. A sold-out option, with all that's below it, is on no menu and in no table, wherever its choice is used. The rest is laid out as if it had been deleted, at the same prices. So a dish may take fewer items, or fit where it didn't. Rarely it takes more, or is left out, as can happen with a higher max_options (see below).

The file is checked for mistakes as though nothing were marked. So `prices` may name a sold-out size, and a dish's cheapest order counts sold-out options.

A choice that has fewer options left than its `min` can't be answered. An option that asks it is taken off too, and a dish that asks it is left out. After the menus, the report has a line for each mark, by choice in the file's order, even if no dish uses the choice.

    dashly/burgers: 1 of 2 dishes exported
      Burger meal is LEFT OUT: too many of its options are sold out.
        Burger meal needs 1 from Side, which has 0 left.
    Sold out: Side: Fries
    Sold out: Side: Salad

It ends with a line for each unmarked option that's off because a choice that it asks has run short. That names the first such choice, with the option's `choices` before `then`. The lines are in the file's order, once however many dishes use them, and cover each choice that a dish would reach with nothing marked. Neither kind of line affects the exit code, but a dish that's left out does.

    Also off: Side: Fries needs 1 from Size, which has 0 left.

## The services' file
```toml
[services.eatnow]
max_depth = 1           # levels of option groups below an item, or 0 for none
max_options = 5         # options in one group
max_items_per_dish = 5  # separate items that one dish may become
```

## What it writes
Those two files give this menu. Each item, group and option also has an `id`, left out here.
```xml
<menu id="burgers" name="Burger Barn" service="eatnow">
  <item name="Burger meal" price="9.50">
    <group name="Side" min="1" max="1">
      <option name="Fries (Size: Small (Sauce: None))" price="0.00" />
      <option name="Fries (Size: Small (Sauce: Aioli))" price="0.40" />
      <option name="Fries (Size: Large (Sauce: None))" price="1.20" />
      <option name="Fries (Size: Large (Sauce: Aioli))" price="1.85" />
      <option name="Salad" price="0.75" />
    </group>
  </item>
</menu>
```
On a deeper service, an option holds groups too. To translate an order by hand, look up its item and each chosen option in the CSV, by id or by name. The "group" column gives the whole way down from the item, in the names that the service shows, as in `Side: Fries > Size: Large > Sauce`. Make the rows' "kitchen dish" with all of their "kitchen choices", such as `Side: Fries; Side: Fries > Size: Large`.

A choice that fits is left as it is. Any other is combined with the choices below it, divided into several groups, put under headings or turned into separate dishes, whichever takes the fewest items. Those are the only layouts tried, so a person might sometimes fit a dish that the command can't. A higher max_options may even, rarely, lose a dish, where an option comes to fill a group and parts its neighbors.

A long list is cut into runs, and an item or a heading is named for its run, as in "Meal (Drink: Cola or Juice)". If the run may be left empty, the name says so: "Meal (Drink: Tea or Water or None)", or where several may be picked, "0 to 3 of Feta to Tofu".

"At least one" of a long list is *staggered*, if its max lets every option be picked and each option fits as one entry. It takes one item or heading for each run, which requires one or more from that run, offers any from the later runs, and offers none from the earlier ones. Six toppings at three to a group give "Bowl (Toppings: 1 to 3 of Bean to Corn + 0 to 3 of Feta to Tofu)" and "Bowl (Toppings: 1 to 3 of Feta to Tofu)". A choice that can be staggered is, unless that takes more items, even in a dish that needs pages for another choice.

*Pages* have names such as "Meal (Side: list 1 of 2)". A dish that fits without them, staggered or not, gets none, even if they'd take fewer items.

## Names that clash
A group that moves up a level is named for the options that lead to it, as in "Small / Sauce". If groups of one item or option would share a name, each gives the choice before every such option: "Wings: Small / Sauce" and "Fries: Small / Sauce".

Among a menu's items, a group's options, or groups that still clash, the first in the XML keeps its name. Each later one with that name gets " #2", " #3" and so on: the lowest number that gives a name which nothing beside it has. The table uses the same names.

Looking up by name has these limits, and looking up by id has none of them:
- If the kitchen's own names contain " > " or ": ", two ways down can read the same. Group "A: B" with option "C", and group "A" with option "B: C", both give "A: B: C > ".
- Names are compared exactly, so two that differ only in capitals, in spaces or in how an accent is encoded aren't numbered.
- Numbers follow the order of the XML, so "#2" can be another food in a later export. Use the table that came with the menu.
- The table adds a ' where a spreadsheet could take a name for a formula, as in `'=1+1`. It adds none to a name such as 1/2 or 007, which a spreadsheet may show as a date or a number.

The "kitchen choices" column has a limit of its own, however a row is found. If the kitchen's names contain " > ", ": " or "; ", two foods can read the same there.

## Tickets
`flatten-menus tickets ORDERS EXPORT` prints a ticket for each order, in the file's order, and writes nothing. To export a kitchen's file that's named tickets, call it ./tickets.
```toml
[[orders]]
service = "dashly"
ref = "A18"
menu = "burgers"
paid = 21.40

[[orders.lines]]
item = "Burger meal"
options = ["Side: Fries (Size: Large)"]
quantity = 2      # from 1 to 999, and 1 unless you set it
note = "No salt"
```
An order needs all five keys and a line, and a line needs only its item. Give an item by id or name, and an option by id or as "GROUP: OPTION", with the whole way down as in the table's group column. Names are as the service shows them, with no ' added. Options come in any order, and include headings.

    dashly A18: Burger Barn
    2 x Burger meal
      Side: Fries
        Size: Large
      NOTE: No salt
    Total 21.40

A ticket has the kitchen's own names, in the kitchen's order, and the export's prices. If another amount was paid, it ends "Total 21.40, but PAID 21.00". In a note, each character that a name can't hold becomes a space.

An order that the exported menu doesn't allow gets one line, such as `dashly A18: REFUSED, line 1: unknown "Soup"`, with the first of these reasons:
1. `no menu SERVICE/MENU`, if the export never had it.
2. `already has a ticket`, if an earlier order in this file, with that service, menu and ref, got one. Other files and earlier runs aren't remembered.
3. For each line in turn:
   - For the item and then each option, `unknown` if it fits nothing, `ambiguous` if it fits several, or `repeated` if that option was already given.
   - `stray`, for the first option that's given without the one directly above it.
   - `GROUP takes MIN to MAX, not COUNT`, for the first such group in the XML.

The exit code is 0 if every order got a ticket and was paid exactly, and otherwise 1. A mistake in ORDERS or an unreadable export gives 2, and no tickets.

The export alone decides the answer, wherever it's moved. So a sold-out option is `unknown` to an export that was made with the mark, and an earlier one still gives its ticket. Tickets read its menus.dat, and SERVICE/MENU.dat for each menu that an order names. Those *catalogs* have checksums, so don't edit them. The export is unreadable if such a menu's .dat doesn't belong with the menus.dat beside it: it's missing, it differs from the one that was exported, or it's there though menus.dat doesn't list it. An export from before menus.dat kept those checksums is refused, so export again. If the kitchen's names contain ": ", or a choice is named NOTE, two different lines of a ticket can read the same.

## Limits
Besides those given above:
- Nothing bounds a menu's size, or warns of it. A deal of any 3 of 12 pizzas, each with 3 sizes and up to 3 of 30 toppings on either half or the whole, can make 212 MB of XML, in a minute and 7 GB. The report only says how many items it became.
- Marking one small option as sold out can take a whole dish off a service, if the option above it then comes to fill a list. The report blames the list, and not the mark.
- Adding one topping can lose a dish, since a list is only staggered if its `max` lets every option be picked. At max_depth 1 and 10 to a group, "1 to 30" of 30 toppings takes 3 items, but of 31 it takes 648. The report doesn't say that raising `max` would help. Nor is "at least 2" ever staggered.
- Several lists that can be staggered are weighed together if they're below the same one of a dish's choices. So, rarely, one stays unstaggered because staggering them all would take more items.
- A long list gets only one level of headings. So one of 101 wines, at 10 to a group, never fits in one item, however deep the service is.
- A mark can move a name to other food. If Fries has sizes and another dish is named "Fries (Size: Large)", marking Large hands that name to the other dish. Run orders against the export that they were placed from.
- Editing or removing an XML file or a table isn't noticed. If a price is changed there, tickets still give the one that was exported.
- Running tickets twice on one file prints every ticket twice. If orders are added to one file through the day, the earlier ones would be cooked again.
- An orders file that's still being written may be read as if it were whole. One that's cut just before a note gives the ticket without the note, and exit code 0.

## How sure it is
The proofs start once the files have been read, and stop before anything is written. So the kitchen's prices and marks, below, are those that were read. Reading and writing are only tested, except that it's proved that either command fails if the system reports that its output couldn't be printed.

**Proved of an export**
- No valid kitchen order has an option without the one that leads to it, such as a size without its fries.
- On each service, every dish is either exported or left out.
- The report names each dish that's left out, with its reason, each option that's marked as sold out, and each other option of a dish that's off because a choice that it asks has run short. Where two such lines would read the same, it's only proved that one is there.
- A dish that can still be ordered is never left out if it already fits the service, not counting the options that can't be ordered. If it doesn't fit, it's left out only when the command counts too many items for it.
- No two items of a menu have exactly the same name. Nor do two groups of one item or option, or two options of one group.
- The XML is made from just the exported dishes' items, groups and options, in order and properly nested. Each has its name, its price or its min and max, and an id that's unique in that menu.
- The cooks' table is made from one row for each of those items and options. A row has the same id, names and price as the XML, and the kitchen's dish and choices that it stands for.

**Proved of tickets.** These rules go by the menu's catalog, which is the .dat file that the export saved. That it matches the XML and the kitchen is only tested.
- An order is accepted if the catalog allows every line, unless an earlier order in the file, with that service, menu and ref, was accepted. Any other is refused.
- In an accepted order, each id or name fits just one item, or just one of that item's options.
- A ticket is made from just the food that the catalog gives for each line, in the catalog's order however the options were given. Its total is the catalog's prices times the quantities.
- The tickets command changes no file.

**Checked on every run.** The flattening itself isn't proved. Instead each dish's items are checked before anything is written, and a failure would stop the command with a panic. It's proved that every exported dish has passed, and that passing means this:
- Every order that its items allow is a valid kitchen order, with each required choice answered and nothing that's sold out.
- Each such order costs the kitchen's price to the cent, whatever else is sold out. None costs less than 0.00.
- The dish has at least one item, and keeps to the service's limits on items, depth and options.
- A checksum of all the orders on the service matches one of all the kitchen's orders that have nothing sold out. So no order is lost or offered twice, unless the two match by coincidence. For a dish of 1,000 options that chance is under one in 10^15, which src/census.stet argues but doesn't prove.

**Only tested**
- Those checks pass, so that a valid kitchen is exported without a panic.
- Reading the TOML gives the right names, prices, bounds and marks, and the right wording for each of the "kitchen choices". A mark changes no price that's read, and hides no mistake.
- Marking options gives the same XML and tables as deleting them, so no name mentions one.
- A dish is refused for its discounts just if an order would cost less than 0.00 with nothing sold out, and the message gives the cheapest order's price.
- A dish that fits is left as it is. For any other, the layouts are counted correctly, and the one with the fewest items is chosen, without pages if that fits. A long "at least one" is staggered unless that takes more items. A higher max_depth never loses a dish.
- Each item, group and option has a name, and an item's or an option's name gives the food that it adds. A customer can go without the food in a name just if the name says so. The checks on every run go by the food and the price, and not by names.
- The report's counts and reasons are right, and each is under the right service and menu. The "Sold out" and "Also off" lines come last, in the file's order. No option that can be ordered is said to be off.
- Things that clash get just the new names given above, an order's names lead to the same rows as its ids, and an id keeps its meaning in a later export.
- The text of the XML and CSV files is right.
- Each menu is saved for each service, under that service's limits, all or nothing, and with the right exit code.
- A catalog has the XML's ids, names, groups and prices, and the kitchen's food in the kitchen's words and order. So a ticket is for an order that the XML allows, at the kitchen's price, and reads the same through any service.
- The tickets command reads the orders and the right catalogs, and notices a damaged export, or a .dat file from a different one.
- Each ticket and refusal is printed, with the right text, and the exit code is right.

test/every_order.py tries the whole way from the TOML to the files. It exports random kitchens with several menus, dishes and shared choices, places every order in the XML, and compares the table's translations with the TOML. It looks up each line by name too. Then it compares the tickets for random orders, right and wrong, with those of a slow model that never reads a catalog. It does all of that again with random options sold out.

A kitchen of 200 dishes, each with 38 trillion possible orders, takes about 10 seconds and 250 MB for four services (test/large.py). A shared choice is spelled out at each use, so time and memory multiply with each level of them. Five levels of ten options make 111,110, which take about 2 seconds and 200 MB for one service (test/big_dish.py). Limits far above a service's real ones cost more too.

Tickets for 50,000 orders take about 7 seconds and 60 MB, mostly to read the TOML. One order from that kitchen of 200 dishes takes 0.3 seconds and 50 MB, and one from each of its menus takes 0.6 seconds and 300 MB.
