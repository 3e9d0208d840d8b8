// What the tests of several modules share, apart from the slow model and its dishes.
import ./kitchen { Dish, Menu }
import ./names { Slug }
import ./service_menus { ServiceMenu }
import ./services { Limits }
import ./toml_reader { Mistake }

// Generated limits, which are tight enough that a random dish often doesn't fit as it's written.
pub type Levels = Int where 0 <= it <= 4
pub type Few = Int where 1 <= it <= 8

// Puts a menu named Lunch on a service.
pub fn fit_lunch(
  dishes: [Dish],
  limits: Limits,
  service: Slug = "dashly",
  key: Slug = "lunch",
) -> ServiceMenu {
  service_menus.fit_menu(key, Menu { name: "Lunch", dishes }, service, limits)
}

// Returns what `parse` finds wrong with the source.
pub fn mistake_in<T: Owned>(source: Str, parse: fn(Str) -> T fails Mistake) -> Text {
  _ = parse(source) catch e { return e.message }
  "no mistake"
}
