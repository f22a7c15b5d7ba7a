#!/usr/bin/env node
// The owner's case 3 in full, which takes five minutes: stet build && SITE=site/tmp/site slow/killed.mjs
import { inNewBrowser, workAfterIssuing } from "../test/helpers/kill_cases.mjs";

const cases = [2_000, 10_000].flatMap((size) => [5, 180].map((beforeKill) => ({ size, beforeKill })));
const results = await Promise.allSettled(cases.map((it) =>
  inNewBrowser((browser) => workAfterIssuing(browser, { ...it, afterIssuing: 70 }))));

for (const [at, { reason }] of results.entries()) {
  console.log(cases[at], reason?.message ?? "passed");
  if (reason) process.exitCode = 1;
}
