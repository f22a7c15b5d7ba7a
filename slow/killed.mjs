#!/usr/bin/env node
// As test/killed_with_long_book.mjs, but with longer waits, and with a shorter book too.
// It takes five minutes: stet build && SITE=site/tmp/site slow/killed.mjs
import { expectWorkToOutlastKill } from "../test/helpers/long_book.mjs";
import { inNewBrowser } from "../test/helpers/workshop.mjs";

const cases = [2_000, 10_000].flatMap((size) => [5, 180].map((beforeKill) => ({ size, beforeKill })));
const results = await Promise.allSettled(cases.map((it) =>
  inNewBrowser((browser) => expectWorkToOutlastKill(browser, { ...it, afterIssuing: 70 }))));

for (const [at, { reason }] of results.entries()) {
  console.log(cases[at], reason?.message ?? "passed");
  if (reason) process.exitCode = 1;
}
