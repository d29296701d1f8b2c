// A canceled task's calls never reach the spindle, unless they're made as cleanup. This module lets
// a function insist on that.

// Only `sheltered` can make one, and it only lends it. So whoever has one is running as cleanup.
pub unique type Shelter { is_open: Bool }

// Runs `f` so that its calls get through, until 5 s after the task was canceled.
pub fn sheltered<R: Any + Owned>(f: fn(Shelter) -> R) -> R {
  as_cleanup(() => f(Shelter { is_open: true }))
}
