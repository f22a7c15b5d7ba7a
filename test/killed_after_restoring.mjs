#!/usr/bin/env node
// A restore outlasts a killed browser. So do a deletion, and an entry that only counts as the page is left.
import assert from "node:assert/strict";
import { backup, inNewBrowser, ticket } from "./helpers/workshop.mjs";

await inNewBrowser(async (browser) => {
  await browser.restore(backup(1, 6000, { verdi: { ticket: ticket("gauge", "Verdi") } }));
  await browser.killAndStart(5);
  assert.deepEqual(await browser.read(2), ["Verdi €101.63 Draft", "Bar Roma €193.86 Declined", "", "60.00"]);

  await browser.show("Estimates");
  await browser.click("button", "Delete: draft for Verdi");
  await browser.click("button", "Delete it");
  await browser.show("Prices");
  await browser.type("Euros an hour", "70");
  await browser.send("Page.navigate", { url: "about:blank" });
  await browser.killAndStart(5);
  assert.deepEqual(await browser.read(2), ["Bar Roma €193.86 Declined", "", "70.00"]);
});
