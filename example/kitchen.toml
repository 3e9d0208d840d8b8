[menus.burgers]
name = "Burger Barn"
dishes = [
  { name = "Burger meal", price = 9.50, choices = ["side", "extras"] },
  { name = "Burger", price = 7.00, choices = ["extras"] },
]

[menus.chicken]
name = "Wings & Things"
dishes = [
  { name = "Wings", price = 8.25 },
  { name = "Box of fries", price = 2.50, choices = ["size"] },
]

[choices.side]
name = "Side"
options = [
  { name = "Fries", choices = ["size"] },
  { name = "Salad", price = 0.75 },
]

[choices.size]
name = "Size"
then = ["sauce"]
options = [{ name = "Small" }, { name = "Large", price = 1.20 }]

[choices.sauce]
name = "Sauce"
min = 0
priced_by = "size"
options = [
  { name = "Ketchup" },
  { name = "Aioli", prices = { Small = 0.40, Large = 0.65 } },
]

[choices.extras]
name = "Extras"
min = 0
max = 2
options = [{ name = "Bacon", price = 1.50 }, { name = "Egg", price = 1.00 }]
