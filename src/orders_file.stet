// Reads the TOML file of orders that customers have placed on the services.
import json { Json }
import ./catalog_files { MenuKey }
import ./kitchen { Money }
import ./names { Name }
import ./toml_reader

data OrdersFile is Json { orders: List<Order> = [] }

pub data Order { service: Name, ref: Name, menu: Name, paid: Paid, lines: Lines }

// The item and each option are given by id or by name.
pub data Line { item: Name, options: List<Name> = [], quantity: Quantity = 1, note: Text = "" }

pub type Paid = Money where it >= 0, "can't be negative"
pub type Lines = List<Line> where it.size > 0, "needs at least one line"
pub type Quantity = Int where 1 <= it <= 999, "has to be from 1 to 999"

pub fn parse(source: Str) -> List<Order> { toml_reader.decode<OrdersFile>(source).orders }

pub fn Order.menu_key(self) -> MenuKey { MenuKey { service: @service, menu: @menu } }
