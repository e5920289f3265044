// Whether a question or the comparison covers the page.
import ./moment
import ./sheets

pub live is_open = sheets.has_question or moment.has_question or moment.is_comparing
