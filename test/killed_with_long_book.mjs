#!/usr/bin/env node
// Kills a real browser five seconds after a change. slow/killed.mjs has the owner's longer waits.
import { inNewBrowser, workAfterIssuing } from "./helpers/kill_cases.mjs";

await inNewBrowser((browser) => workAfterIssuing(browser, { size: 10_000, afterIssuing: 0, beforeKill: 5 }));
