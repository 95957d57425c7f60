import ./contacts { list_of }
import ./helpers { contact, with_ages }

test "a saved list keeps its order, and ages by the time since it was saved" {
  saved = SavedList { list: list_of([contact(3, 6), contact(1, 9), contact(2, 1)]), saved_at: 50 }
  expect with_ages(saved.as_of(50).contacts) == [(3, 6), (1, 9), (2, 1)]
  expect with_ages(saved.as_of(53).contacts) == [(3, 9), (2, 4)]
  expect with_ages(saved.as_of(54).contacts) == [(2, 5)]
  expect saved.as_of(each(59, 1 << 50)).contacts.is_empty()
}
