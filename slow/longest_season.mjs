#!/usr/bin/env node
// Books every shift of the longest season on the built server, under the name that takes the most
// bytes to send. The coordinator has to be able to stand all of those down, and call them up again.
// The last of them has to be able to change role, both while it waits and once it's confirmed.
import assert from "node:assert/strict";
import { spawn } from "node:child_process";
import { setTimeout as sleep } from "node:timers/promises";

const { PROGRAM, URL: site } = process.env;
const [email, password] = ["admin@example.com", "a-password"];
const server = spawn(PROGRAM, {
  env: { ...process.env, ADMIN_EMAIL: email, ADMIN_PASSWORD: password, SMTP: "log" },
  stdio: "ignore",
  timeout: 600_000,
});

let cookie = "";

async function call(name, args) {
  const reply = await fetch(new URL(`/_calls/${name}`, site), {
    method: "POST",
    headers: {
      "content-type": "application/json",
      "idempotency-key": crypto.randomUUID(),
      origin: new URL(site).origin,
      cookie,
    },
    body: JSON.stringify(args),
  });

  const text = await reply.text();
  assert.equal(reply.status, 200, `${name}: ${reply.status} ${text}`);
  cookie ||= reply.headers.getSetCookie().map(line => line.split(";")[0]).join("; ");
  return JSON.parse(text);
}

async function waitUntilReady() {
  for (let tries = 0; tries < 300; tries++) {
    if (await fetch(new URL("/healthz", site)).then(reply => reply.ok, () => false)) return;
    await sleep(100);
  }

  assert.fail("the server didn't start");
}

const msPerDay = 86_400_000;
const today = Math.floor(Date.now() / msPerDay);
const date = day => new Date(day * msPerDay).toISOString().slice(0, 10);
const [firstDay, shiftCount] = [today + 2, 366 * 8];

try {
  await waitUntilReady();
  await call("account/sign_in", { email, password });
  await call("account/rename", { change: { was: "Coordinator", now: "\u0001".repeat(100) } });
  const nest_id = await call("nests/add", {
    details: {
      name: "Alder",
      species: "Osprey",
      first_day: date(firstDay),
      last_day: date(firstDay + 365),
      from_hour: 0,
      until_hour: 24,
    },
    point: { name: "Hide", caps: { courtship: 1, eggs: 0, chicks: 1, fledged: 1 } },
  });

  for (let i = 0; i < shiftCount; i++) {
    const shift = { nest_id, point: 0, slot: firstDay * 8 + i };
    await call("shifts/ask", { shift, duty: "recorder", may_wait: false });
  }

  const [{ id }] = await call("people/list", {});
  await call("people/set_warden", { id, is_approved: true });
  const last = { nest_id, point: 0, slot: firstDay * 8 + shiftCount - 1 };

  for (const [version, isConfirmed] of [[1, false], [2, true]]) {
    const proposal = { nest_id, version, revision: { next_stage: date(today) } };
    const impact = (await call("revisions/preview", { proposal })).possible;
    assert.equal(impact.affected.length, shiftCount);
    await call("revisions/confirm", { proposal, seen: impact.fingerprint });
    for (const duty of ["warden", "recorder"]) {
      assert.equal(await call("shifts/change_role", { shift: last, duty }), isConfirmed);
    }

    const mine = await call("my_shifts/list", {});
    assert.equal(mine.filter(it => it.entry.is_confirmed === isConfirmed).length, shiftCount);
  }
} finally {
  server.kill();
}
