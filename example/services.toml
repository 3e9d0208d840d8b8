[services.dashly]
max_depth = 2
max_options = 5
max_items_per_dish = 1

[services.eatnow]
max_depth = 1
max_options = 4
max_items_per_dish = 5

[services.textabite]
max_depth = 0
max_options = 1
max_items_per_dish = 10
