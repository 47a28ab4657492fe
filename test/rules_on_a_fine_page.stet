// Fills a whole page with fine lines, and checks every rule on it.

import ../tests/large_fills { fill_and_check }

fn main() { fill_and_check("waves", large_fills.page_of_waves(), 2.0) }
