// The three steps of the inspector's work, and the one that's showing.
import ./desk

pub table Screen | label: Str {
  drawings       | "Drawings"
  compare        | "Compare"
  sheet          | "Sheet"
}

pub var current = first_screen()

pub fn show(screen: Screen) { @current = screen }

// An order that has nothing to compare yet opens where it can be entered.
pub fn first_screen() -> Screen {
  if desk.order.buyer.is_empty() { :drawings } else { :compare }
}
