#!/usr/bin/env node
// Kills a real browser five seconds after a restore, and again after more work.
import { inNewBrowser, workFromBackup } from "./helpers/kill_cases.mjs";

await inNewBrowser(workFromBackup);
