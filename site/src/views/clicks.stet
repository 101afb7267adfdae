// The first half of a double click changes what a control offers, so the second would act on terms
// that nobody has read.
pub fn is_first_click(event: PointerEvent) -> Bool { event.click_count < 2 }
