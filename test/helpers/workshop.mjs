// Works the site in SITE as the mechanic would, in a browser that has a profile of its own.
import { mkdtemp, rm, writeFile } from "node:fs/promises";
import { tmpdir } from "node:os";
import { join } from "node:path";
import { setTimeout as sleep } from "node:timers/promises";
import { Chromium, serve } from "./chromium.mjs";

export function ticket(part, customer) {
  return { job: { worn: [part], is_element_seized: false }, customer, machine: "", offer_choices: [] };
}

function terms(hourly_rate) {
  const tariff = { hourly_rate, minimum_minutes: 30, vat_percent: 22, own_prices: [] };
  return { stet_version: 2, name: "", address: "", tariff };
}

// Each of its estimates is a heating element for Bar Roma, which has been declined and so can't expire.
export function backup(size, rate, drafts) {
  const book = { entries: {}, ids: [], terms: [terms(4500)] };
  for (let serial = 1; serial <= size; serial++) {
    const [id, number] = [crypto.randomUUID(), { year: 2027, serial }];
    const dates = { date: "2027-01-04", valid_until: "2027-02-03" };
    const offers = ["thermostat", "water_tap", "fill_valve"];
    const quote = { number, ...dates, ticket: ticket("element", "Bar Roma"), offers };
    book.entries[id] = { quote, terms_at: 0, standing: "declined" };
    book.ids.push([number, id]);
  }

  return JSON.stringify({ book, drafts: { by_id: drafts }, terms: terms(rate), were_prices_lost: false });
}

class Workshop extends Chromium {
  show(screen) {
    return this.click("[role=tab]", screen);
  }

  async restore(text) {
    const path = join(this.profile, "backup.json");
    await writeFile(path, text);
    await this.show("Estimates");
    await this.waitFor("#book");
    await this.chooseFile(path);
    await this.click("button", "Restore it");
    await this.waitFor(".toast", "The backup was restored.");
  }

  async draft(part, customer) {
    await this.click("button", "New estimate");
    await this.type("Add a part by name", part);
    await this.pressEnter();
    await this.show("Customer’s copy");
    await this.type("Customer", customer);
  }

  async killAndStart(seconds) {
    await sleep(seconds * 1000);
    await this.kill();
    await this.start();
  }

  // The top of the list, as in "Lido €134.51 Waiting", and then the workshop's name and its rate.
  async read(rows) {
    await this.show("Estimates");
    await this.waitFor("#book");
    const listed = await this.run(() => [...document.querySelectorAll("#book tbody tr")].map((row) =>
      [...row.querySelectorAll(".customer, .amount, .state")].map((it) => it.textContent).join(" ")));
    await this.show("Prices");
    await this.waitFor(".prices");
    const [name, rate] = await this.run(() => [...document.querySelectorAll(".prices input")].map((it) => it.value));
    return [...listed.slice(0, rows), name, rate];
  }
}

export async function inNewBrowser(steps) {
  const profile = await mkdtemp(join(tmpdir(), "estimates-"));
  const browser = new Workshop(profile, await serve(process.env.SITE));
  try {
    await browser.start();
    await steps(browser);
  } finally {
    await browser.kill();
    await rm(profile, { recursive: true, maxRetries: 5 });
  }
}
