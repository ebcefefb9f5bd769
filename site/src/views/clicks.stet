// A click may replace the panel, so the second half of a double click would land on something new.
pub fn is_first_click(event: PointerEvent) -> Bool { event.click_count <= 1 }
