// A narrow window, such as an upright phone's, has a closer picture and a layout of its own.
//
// A media query can't use a name, so the style sheets spell this as (max-width: 699px), under a
// comment that points here. small_screens.tests fails if any of them changes at another width.
const least_wide_window = 700

pub fn is_narrow(pixels_across: Int) -> Bool { pixels_across < least_wide_window }
