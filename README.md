# Delivery Menu Flattener

A kitchen's menus can nest deeply: a meal has a side, the side has a size, and the size sets the price of a sauce. Delivery services accept only a few levels, and short lists. The command flatten-menus turns the kitchen's menus into XML menus that each service accepts, with the same orders at the same prices. It then turns the services' orders back into tickets for the cooks.

It's written in Stet, and calls Python's `tomllib` and `xml.etree.ElementTree` in a sandbox.

## From a kitchen's file to a ticket
You need Stet, a C compiler and Python 3.11 or later. Build the command, and keep the folder flatten-menus.foreign beside it.

    $ stet build -o tmp/flatten-menus

Export the example's menus for its three services. The command prints a report, and exits with 1 because one dish doesn't fit one service.

    $ tmp/flatten-menus example/kitchen.toml example/services.toml tmp/export
    dashly/burgers: 2 of 2 dishes exported
    dashly/chicken: 2 of 2 dishes exported
    eatnow/burgers: 2 of 2 dishes exported
      Burger meal became 3 items.
    eatnow/chicken: 2 of 2 dishes exported
      Box of fries became 2 items.
    textabite/burgers: 1 of 2 dishes exported
      Burger meal is LEFT OUT: it would take 28 items (the limit is 10).
        Side splits it 7 ways, because the service has no options.
        Extras splits it 4 ways, because the service has no options.
      Burger became 4 items.
    textabite/chicken: 2 of 2 dishes exported
      Box of fries became 6 items.

The menu to upload to dashly is tmp/export/dashly/burgers.xml. When orders come in, print their tickets from the same export.

    $ tmp/flatten-menus tickets example/orders.toml tmp/export
    dashly A18: Burger Barn
    2 x Burger meal
      Side: Fries
        Size: Large
      NOTE: No salt
    Total 21.40

| Exit code | From an export | From tickets |
|-|-|-|
| 0 | Every dish was exported. | Every order got a ticket and was paid exactly. |
| 1 | The menus were written, but a dish was left out. | An order was refused, or another amount was paid. |
| 2 | The input has a mistake, so nothing was written. | The orders have a mistake or the export is unreadable, so there are no tickets. |
| 3 | The folder couldn't be written. | |

If either command can't print all of its output, as on a full disk or a closed pipe, it says so on standard error and exits with 101 instead. An export that was saved stays.

## The kitchen's file
```toml
[menus.burgers]
name = "Burger Barn"
dishes = [{ name = "Burger meal", price = 9.50, choices = ["side"] }]

[choices.side]
name = "Side"
options = [{ name = "Fries", choices = ["size"] }, { name = "Salad", price = 0.75 }]

[choices.size]
name = "Size"
then = ["sauce"]    # asked after any of these options
options = [{ name = "Small" }, { name = "Large", price = 1.20 }]

[choices.sauce]
name = "Sauce"
min = 0             # min and max are 1 unless you set them
priced_by = "size"  # a choice that leads to this one
options = [{ name = "Aioli", prices = { Small = 0.40, Large = 0.65 } }]
```
An option's price is added to the dish's, and an option with no price is free. Where `prices` leaves a size out, `price` has to cover it. An option's price may be negative, but it's a mistake if a dish's cheapest valid order costs less than 0.00. If your file is named tickets, give it as ./tickets.

To mark an option as sold out, add `sold_out = true` to it. Only an option can be marked. It's then on no menu and in no table, and nor is anything below it. The rest is laid out as if it had been deleted, at the same prices. The file is checked for mistakes as though nothing were marked, so `prices` may name a sold-out size, and the cheapest order counts sold-out options.

A choice has run short if it has fewer options left than its `min`. An option that asks that choice is taken off too, and a dish that asks it is left out. The report ends with lines such as these, which don't affect the exit code:

    Sold out: Size: Small
    Sold out: Size: Large
    Also off: Side: Fries needs 1 from Size, which has 0 left.

Each mark gets a line, even if no dish uses its choice. Each option that's also off gets one, if a dish would reach it with nothing marked. That line names its first short choice, taking its `choices` before `then`. Both kinds are in the file's order.

## The services' file
```toml
[services.eatnow]
max_depth = 1           # levels of option groups below an item, or 0 for none
max_options = 5         # options in one group
max_items_per_dish = 5  # separate items that one dish may become
```

## The export
An export goes in a new or empty folder, because the cooks need an earlier one until its menus are taken down. It appears whole or not at all. It holds report.txt, SERVICE/MENU.xml, the cooks' table SERVICE/MENU.csv, and .dat files for tickets.

The two files above give this menu. Each item, group and option also has an `id`, and on a deeper service an option holds groups too.
```xml
<menu id="burgers" name="Burger Barn" service="eatnow">
  <item name="Burger meal" price="9.50">
    <group name="Side" min="1" max="1">
      <option name="Fries (Size: Small (Sauce: None))" price="0.00" />
      <option name="Fries (Size: Small (Sauce: Aioli))" price="0.40" />
      <option name="Fries (Size: Large (Sauce: None))" price="1.20" />
      <option name="Fries (Size: Large (Sauce: Aioli))" price="1.85" />
      <option name="Salad" price="0.75" />
    </group>
  </item>
</menu>
```
To translate an order by hand, look up its item and each option in the table, by id or by name. Make the rows' "kitchen dish" with all of their "kitchen choices". The "group" column gives the whole way down from the item, as in `Side: Fries > Size: Large > Sauce`. An id means the same food from one export to the next.

### Layouts
A choice that fits is left as it is. Any other is combined with the choices below it, divided into groups, put under headings or turned into separate items, whichever takes the fewest items. A higher max_depth never loses a dish.

A long list is cut into runs, and an item or a heading is named for its run, as in "Meal (Drink: Cola or Juice)". If the run may be left empty, its name says so, as in "Tea or Water or None" or "0 to 3 of Feta to Tofu".

"At least one" of a long list can be *staggered*, if its `max` lets every option be picked and each option fits as one entry. Each run then gets an item or a heading, which requires one or more from that run and offers any from the later runs. Six toppings at three to a group give "Bowl (Toppings: 1 to 3 of Bean to Corn + 0 to 3 of Feta to Tofu)" and "Bowl (Toppings: 1 to 3 of Feta to Tofu)". A choice that can be staggered is, unless that takes more items, even in a dish that needs pages for another choice.

*Pages* have names such as "Meal (Side: list 1 of 2)". A dish that fits without them gets none, even if they'd take fewer items.

### Names that clash
A group that moves up a level is named for the options that lead to it, as in "Small / Sauce". If groups of one item or option would share a name, each gives the choice before every such option, as in "Wings: Small / Sauce" and "Fries: Small / Sauce".

Among a menu's items, a group's options or groups that still clash, the first in the XML keeps its name. Each later one gets " #2", " #3" and so on, with the lowest number that makes its name unique there.

## Tickets
```toml
[[orders]]
service = "dashly"
ref = "A18"
menu = "burgers"
paid = 21.40

[[orders.lines]]
item = "Burger meal"
options = ["Side: Fries (Size: Large)"]
quantity = 2      # from 1 to 999, and 1 unless you set it
note = "No salt"
```
An order needs those four keys and a line, and a line needs only its item. Give an item by id or name, and an option by id or as "GROUP: OPTION", where GROUP is the whole way down. Names are as the service shows them. Options include headings, and come in any order.

Tickets are printed in the file's order. A ticket has the kitchen's own names, in the kitchen's order, and the export's prices. If another amount was paid, it ends "Total 21.40, but PAID 21.00". In a note, each character that a name can't hold becomes a space.

An order that the menu doesn't allow gets one line, such as `dashly A18: REFUSED, line 1: unknown "Soup"`. It gives the first of these reasons that applies:
1. `no menu SERVICE/MENU` means that the export never had that menu.
2. `already has a ticket` means that an earlier order in this file got one, with the same service, menu and ref.
3. Each line is then checked in turn.
   - The item, and then each option, is `unknown` if it fits nothing, `ambiguous` if it fits several things, or `repeated` if it was already given.
   - An option is `stray` if it's given without the one directly above it. The first is named.
   - `GROUP takes MIN to MAX, not COUNT` names the first group in the XML with too few or too many.

The export alone decides the answer, wherever it's moved. So an option that has since sold out still gets its ticket from an earlier export. From the export, the command reads only menus.dat and the *catalog*, SERVICE/MENU.dat, of each menu that an order names. The export is unreadable if one of those is missing, has changed, or doesn't belong with that menus.dat.

## Limits
**Fitting a dish**
- Only the layouts above are tried, so a person might fit a dish that the command can't.
- A long list gets one level of headings. So one of 101 wines, at 10 to a group, never fits in one item.
- Adding one option can lose a dish, if its list can no longer be staggered. At max_depth 1 and 10 to a group, "1 to 30" of 30 toppings takes 3 items, but of 31 it takes 648. The report doesn't say that raising `max` would help. "At least 2" is never staggered.
- Several lists below the same one of a dish's choices are weighed together for staggering. So, rarely, one stays unstaggered because staggering them all would take more items.
- Rarely, a higher max_options or a mark makes a dish take more items, or loses it, because an option comes to fill a list. The report blames the list.
- An item's own price can be negative, which a service might not accept. A 1.00 wrap with a Small at -2.00 and a required filling at 3.00 can become "Wrap (Size: Small)" at -1.00.

**Names.** Looking up by id avoids all of these but the last.
- Names are compared exactly, so two that differ only in capitals, spaces or the encoding of an accent aren't numbered.
- A name can pass to other food in a later export, since "#2" follows the order of the XML and a mark can free a name. Use the table and the export that an order was placed from.
- The table adds a ' where a spreadsheet could take a name for a formula, as in `'=1+1`. Leave that out of an order. It adds none to 1/2 or 007, which a spreadsheet may show as a date or a number.
- If the kitchen's names contain " > " or ": ", two ways down can read the same.
- With those or "; " in the names, two foods can read the same in "kitchen choices". So can two lines of a ticket, with ": " in the names or a choice named NOTE.

**Tickets**
- Editing or removing an XML file or a table isn't noticed, so tickets still give the price that was exported.
- Earlier runs aren't remembered, so running tickets twice on one file prints every ticket twice.
- An orders file that's still being written may be read as if it were whole. One that's cut just before a note gives the ticket without the note, and exit code 0.

**Size and time**
- Nothing bounds a menu's size, or warns of it. A deal of any 3 of 12 pizzas, each with 3 sizes and up to 3 of 30 toppings on either half or the whole, can make 212 MB of XML, in a minute and 7 GB. Limits far above a service's real ones cost more too.
- A shared choice is spelled out at each use, so each level multiplies the cost. Five levels of ten options take about 2 seconds and 200 MB for one service.
- A kitchen of 200 dishes, each with 38 trillion possible orders, takes about 10 seconds and 300 MB for four services. A ticket from it takes 0.3 seconds and 50 MB, and one from each of its menus takes 0.6 seconds and 300 MB.
- Tickets for 50,000 orders take about 7 seconds and 60 MB, mostly to read the TOML.

## How sure it is
The proofs start once the files have been read, and stop before anything is written. So they go by the prices and marks that were read.

### Proved
Of an export, this is proved:
- No valid kitchen order has an option without the one that leads to it, such as a size without its fries.
- On each service, every dish is either exported or left out.
- A dish that can still be ordered is never left out if it already fits the service, not counting the options that can't be ordered. If it doesn't fit, it's left out only when the command counts too many items for it.
- The report names each dish that's left out, with its reason, each option that's marked, and each option of a dish that's off because a choice has run short. Where two such lines would read the same, it's only proved that one is there.
- No two items of a menu have exactly the same name. Nor do two groups of one item or option, or two options of one group.
- The XML is made from just the exported dishes' items, groups and options, in order and properly nested. Each has its name, its price or its min and max, and an id that's unique in that menu.
- The cooks' table is made from one row for each of those items and options. A row has the same id, names and price as the XML, and the kitchen's dish and choices that it stands for.

Of tickets, this is proved, going by the menu's catalog:
- An order is accepted if the catalog allows every line, unless an earlier order in the file, with that service, menu and ref, was accepted. Any other is refused.
- In an accepted order, each id or name fits just one item, or just one of that item's options.
- A ticket is made from just the food that the catalog gives for each line, in the catalog's order. Its total is the catalog's prices times the quantities.
- The tickets command changes no file.

It's also proved that either command fails if the system reports that its output couldn't be printed.

### Checked on every run
The flattening itself isn't proved. Each dish's items are checked before anything is written, and a failure would stop the command with a panic. It's proved that every exported dish has passed, and that passing means this:
- Every order that its items allow is a valid kitchen order, with each required choice answered and nothing that's sold out.
- Each such order costs the kitchen's price to the cent, and none costs less than 0.00.
- The dish has at least one item, and keeps to the service's limits on items, depth and options.
- A checksum of the orders on the service matches one of the kitchen's orders that have nothing sold out. So no order is lost or offered twice, unless the two match by coincidence. For a dish of 1,000 options that chance is under one in 10^15, which src/census.stet argues but doesn't prove.

### Only tested
- A valid kitchen passes those checks, and so is exported without a panic.
- The input files are read correctly, and their mistakes are refused, including an order that would cost less than 0.00.
- Marking options gives the same XML and tables as deleting them, changes no price and hides no mistake.
- Layouts are counted and chosen as described above.
- Names give the food that they add, say whether it can be left out, and lead to the same rows as ids. Clashes are renamed as described above, and an id keeps its meaning.
- The report's counts, causes and order are right, and nothing that can be ordered is said to be off.
- The text of the XML and CSV files is right, including the wording of the "kitchen choices". Each menu is saved for each service, under that service's limits, all or nothing.
- A catalog matches the XML and the kitchen. So a ticket is for an order that the XML allows, at the kitchen's price, and reads the same through any service.
- The tickets command reads the right catalogs, and notices a damaged or mixed export.
- The tickets' and refusals' text and the exit codes are right.

`stet prove` runs the proofs, and `stet test --scripts` runs the tests. The widest is test/every_order.py, which exports random kitchens, places every order that the XML allows, and compares each with the kitchen's file. It also compares the tickets for random orders with those of a slow model.
