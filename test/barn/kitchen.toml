[menus.burgers]
name = "Burger Barn"
dishes = [
  { name = "Meal", price = 9.50, choices = ["extras", "side", "drink"] },
  { name = "Soup", price = 5.00, choices = ["bread"] },
]

[menus.deli]
name = "Corner Deli"
dishes = [{ name = "Plate", price = 4.00, choices = ["hot_dip", "dip"] }]

[choices.extras]
name = "Extras"
min = 0
max = 2
options = [{ name = "+1 patty", price = 2.50 }, { name = "No cheese", price = -0.50 }, { name = "Bacon", price = 1.50 }]

[choices.side]
name = "Side"
options = [{ name = "Fries", choices = ["size"] }, { name = "Salad", price = 0.75 }]

[choices.size]
name = "Size"
then = ["sauce"]
options = [{ name = "Small" }, { name = "Large", price = 1.20 }]

[choices.sauce]
name = "Sauce"
min = 0
priced_by = "size"
options = [{ name = "Ketchup" }, { name = "Aioli", prices = { Small = 0.40, Large = 0.65 } }]

[choices.drink]
name = "Drink"
min = 0
options = [{ name = "Cola", price = 1.50 }, { name = "Juice", price = 2.00 }, { name = "Tea", price = 1.20 }, { name = "Water", price = 1.00 }]

[choices.bread]
name = "Bread"
min = 0
options = [{ name = "None", price = -0.50 }, { name = "Rye", price = 0.30 }]

[choices.hot_dip]
name = "Dip: hot"
options = [{ name = "Mild" }, { name = "Salt; pepper > lime", price = 0.20 }]

[choices.dip]
name = "Dip"
then = ["cup"]
options = [{ name = "hot: Mild" }, { name = "Yogurt", price = 0.10, choices = ["herb"] }]

[choices.cup]
name = "Cup"
min = 0
options = [{ name = "Lidded" }]

[choices.herb]
name = "Herb"
options = [{ name = "Mint" }, { name = "Dill" }]
