#!/bin/sh
# Gives the built server years of work, 2,000 items with two repairs each, and checks its totals.
# Then one volunteer logs as many of the longest repairs as they can, and the work is counted
# in a season, beside a thousand earlier ones. Last, one repair is moved a thousand times.
exec node --input-type=module <<'SCRIPT'
import assert from "node:assert/strict";
import { spawn } from "node:child_process";
import { randomUUID } from "node:crypto";
import { once } from "node:events";
import { setTimeout as sleep } from "node:timers/promises";

const itemCount = 2000, password = "a-long-password";
const { PORT, PROGRAM, URL: site } = process.env;

const server = spawn(PROGRAM, {
  timeout: 300_000,
  env: {
    PORT, SMTP: "log", ADMIN_EMAIL: "ruth@example.com", ADMIN_PASSWORD: password,
  },
});
let log = "";
for (const stream of [server.stdout, server.stderr]) stream.on("data", text => log += text);

async function eventually(attempt) {
  for (let tries = 0; tries < 300; tries++, await sleep(100)) {
    const found = await attempt();
    if (found) return found;
  }
  assert.fail(`The server didn't get there. It logged:\n${log}`);
}

async function post(name, body, cookie = "") {
  const headers = { cookie, origin: site, "content-type": "application/json", "idempotency-key": randomUUID() };
  const reply = await fetch(`${site}/_calls/${name}`, { method: "POST", headers, body: JSON.stringify(body) });
  if (!reply.ok) assert.fail(`${name}: ${reply.status} ${await reply.text()}`);
  return reply;
}

async function signIn(email) {
  const cookie = (await post("account/sign_in", { email, password })).headers.getSetCookie()
    .map(line => line.split(";")[0]).join("; ");
  return async (name, body = {}) => (await post(name, body, cookie)).json();
}

try {
  await eventually(() => fetch(`${site}/healthz`).catch(() => false));
  const ruth = await signIn("ruth@example.com");

  async function invited(name) {
    const email = `${name}@example.com`, logged = log.length;
    await ruth("people/invite", { name, email, role: "volunteer" });
    const code = await eventually(() => log.slice(logged).match(/\/reset#([\w.-]+)/)?.[1]);
    await post("reset/set_password", { code, password });
    return signIn(email);
  }

  // It takes this many to stay within the daily limit.
  const crew = [];
  for (let i = 0; i < 13; i++) crew.push(await invited(`volunteer-${i}`));

  // A repair worth 10 points fails, and its repairer's next is worth 20, which includes those 10.
  async function mendTwice(number) {
    const volunteer = crew[number % crew.length];
    const details = { tag: `WC-${number}`, kind: "manual_wheelchair", model: "Action 3" };
    const work = "Replaced the tube and the rim tape. ".repeat(5);
    const id = await volunteer("repairs/log_for_new_item", { details, fault: "Flat tyre", work });
    const seen = revision => ({ item_id: id, revision });
    await ruth("inspections/pass", { seen: seen(2), grade: "routine", note: "" });
    const { today } = await ruth("equipment/one", { id });
    await ruth("returns/record", { seen: seen(3), date: today, fault: "Flat again" });
    await volunteer("repairs/log", { id, work });
    await ruth("inspections/pass", { seen: seen(5), grade: "tricky", note: "" });
  }

  for (let first = 0; first < itemCount; first += 20) {
    await Promise.all(Array.from({ length: 20 }, (_, i) => mendTwice(first + i)));
  }

  const tom = await invited("tom"), longest = { fault: "🔧".repeat(500), work: "🔧".repeat(1000) };
  let refusedCount = 0;
  for (let first = 0; first < 300; first += 20) {
    await Promise.all(Array.from({ length: 20 }, async (_, i) => {
      const details = { tag: `SPAM-${first + i}`, kind: "other", model: "🔧".repeat(60) };
      await tom("repairs/log_for_new_item", { details, ...longest }).catch(error => {
        assert.match(error.message, /limit of 500 changes a day/);
        refusedCount++;
      });
    }));
  }

  assert.deepEqual([refusedCount, (await ruth("inspections/queue")).length], [50, 250]);

  console.time("standings");
  const league = await tom("standings/league");
  console.timeEnd("standings");
  assert.deepEqual([league.total.provisional, league.total.failed_count, league.on_offer], [20 * itemCount, itemCount, 0]);
  assert.equal((await tom("equipment/list")).length, itemCount + 250);

  // The latest has days on both sides of today, in case midnight has passed.
  const day = offset => new Date(Date.parse(league.today) + offset * 86_400_000).toISOString().slice(0, 10);
  const addSeason = (name, first, last) => ruth("seasons/add", { details: { name, first_day: day(first), last_day: day(last) } });
  await addSeason("Now", -1, 1);
  for (let i = 2; i < 1002; i++) await addSeason(`Day ${i}`, -i, -i);

  console.time("season");
  const board = await tom("season_standings/opening");
  console.timeEnd("season");
  assert.deepEqual([board.season.details.name, board.league.standings, board.league.total], ["Now", league.standings, league.total]);
  assert.equal((await tom("seasons/list")).length, 1001);
  const [{ person, score }] = league.standings;
  assert.deepEqual((await tom("standings/volunteer", { id: person.id })).seasons.map(it => it.score), [score]);

  const everyone = await ruth("moves/people"), tomId = (await tom("account/me")).id;
  const { id } = (await tom("equipment/list")).find(it => it.details.tag === "WC-0");
  const { version, repairs } = await ruth("equipment/one", { id });
  assert.equal(everyone.length, crew.length + 2);
  console.time("moves");
  for (let i = 0; i <= 1000; i++) {
    const seen = { item_id: id, revision: version.revision + i };
    await ruth("moves/move", { seen, to_id: i % 2 ? repairs[0].repair.repairer.id : tomId });
  }
  console.timeEnd("moves");

  // The 10 points that failed weren't Tom's, so his grade adds all of its 20.
  assert.equal((await tom("standings/volunteer", { id: tomId })).standing.score.provisional, 30);
  assert.equal((await tom("logbook/of_item", { id })).length, 6 + 1001);
} finally {
  if (server.kill()) await once(server, "exit");
}
SCRIPT
