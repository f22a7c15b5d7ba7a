// A killed browser goes back further the longer its book is. test/ and slow/ try this with different waits.
import assert from "node:assert/strict";
import { setTimeout as sleep } from "node:timers/promises";
import { backup } from "./workshop.mjs";

// The waits are in seconds.
export async function expectWorkToOutlastKill(browser, { size, afterIssuing, beforeKill }) {
  await browser.restore(backup(size, 4500, {}));
  await browser.quit();
  await browser.start();
  await browser.draft("Pump", "Lido");
  await browser.click("button", "Issue");
  await browser.click("dialog button", "Issue it");
  await sleep(afterIssuing * 1000);

  await browser.show("Prices");
  await browser.type("Euros an hour", "60");
  await browser.type("Workshop name", "Bassi");
  await browser.draft("Gauge", "Verdi");
  await browser.killAndStart(beforeKill);
  assert.deepEqual(await browser.read(2), ["Verdi €101.63 Draft", "Lido €134.51 Waiting", "Bassi", "60.00"]);
}
