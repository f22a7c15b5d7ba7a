#!/usr/bin/env node
// Kills a real browser five seconds after a restore, and again after a deletion.
import { inNewBrowser, workFromBackup } from "./helpers/kill_cases.mjs";

await inNewBrowser(workFromBackup);
