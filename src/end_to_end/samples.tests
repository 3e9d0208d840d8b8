// The kitchens, services and orders that the tests of more than one subject use.

pub const bread_toml = """
  [choices.bread]
  name = "Bread"
  min = 0
  options = [\{ name = "None", price = -0.50 }, \{ name = "Rye", price = 0.30 }]
  """
