[[orders]]
service = "dashly"
ref = "A18"
menu = "burgers"
paid = 21.40

[[orders.lines]]
item = "Burger meal"
options = ["Side: Fries (Size: Large)"]
quantity = 2      # from 1 to 999, and 1 unless you set it
note = "No salt"
