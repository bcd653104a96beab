// Reads the comparison back from the page, for the page tests.
import test_tabs { BrowserTab, css }

pub fn verdicts(tab: BrowserTab) -> List<Text> { tab.texts(css(".findings .verdict")) }

pub fn worst_case(tab: BrowserTab) -> List<Text> { tab.texts(css(".sum .total td")) }
