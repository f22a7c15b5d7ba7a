#!/usr/bin/env node
// A draft, the prices and the letterhead outlast a browser that's killed five seconds later, with a book of 10,000.
import { expectWorkToOutlastKill } from "./helpers/long_book.mjs";
import { inNewBrowser } from "./helpers/workshop.mjs";

await inNewBrowser((browser) => expectWorkToOutlastKill(browser, { size: 10_000, afterIssuing: 0, beforeKill: 5 }));
