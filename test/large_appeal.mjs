#!/usr/bin/env node
// Sends an appeal on the built server for a far larger club than the sample's: every shift of the
// week is a gap at each of ten nests, and every member could take them all.
import assert from "node:assert/strict";
import { spawn } from "node:child_process";
import { createInterface } from "node:readline";
import { setTimeout as sleep } from "node:timers/promises";

const { PROGRAM, URL: site } = process.env;
const [memberCount, nestCount] = [Number(process.env.MEMBERS ?? 100), 10];
const [email, password] = ["admin@example.com", "a-password"];
const server = spawn(PROGRAM, {
  env: { ...process.env, ADMIN_EMAIL: email, ADMIN_PASSWORD: password, SMTP: "log" },
  stdio: ["ignore", "ignore", "pipe"],
  timeout: 600_000,
});

// The server prints each mail to its log.
const codes = [];
let appealCount = 0;
createInterface(server.stderr).on("line", line => {
  const code = line.match(/\/reset#([\w.~-]+)/)?.[1];
  if (code) codes.push(code);
  if (line.includes("Can you help?")) appealCount++;
});

let cookie = "";

async function call(name, args) {
  const began = performance.now();
  const reply = await fetch(new URL(`/_calls/${name}`, site), {
    method: "POST",
    headers: {
      "content-type": "application/json",
      "idempotency-key": crypto.randomUUID(),
      origin: new URL(site).origin,
      cookie,
    },
    body: JSON.stringify(args),
  });

  const text = await reply.text();
  assert.equal(reply.status, 200, `${name}: ${reply.status} ${text}`);
  cookie ||= reply.headers.getSetCookie().map(line => line.split(";")[0]).join("; ");
  if (/appeals|wanted/.test(name)) console.log(name, Math.round(performance.now() - began), "ms");
  return JSON.parse(text);
}

async function until(what, isDone) {
  for (let tries = 0; tries < 600; tries++) {
    if (await isDone()) return;
    await sleep(100);
  }

  assert.fail(`gave up waiting until ${what}`);
}

const date = daysAhead => new Date(Date.now() + daysAhead * 86_400_000).toISOString().slice(0, 10);

try {
  const isReady = () => fetch(new URL("/healthz", site)).then(reply => reply.ok, () => false);
  await until("the server starts", isReady);
  await call("account/sign_in", { email, password });
  for (let i = 0; i < nestCount; i++) {
    await call("nests/add", {
      details: {
        name: `${i} `.padEnd(60, "x"),
        species: "Osprey",
        first_day: date(-1),
        last_day: date(364),
        from_hour: 0,
        until_hour: 24,
      },
      point: { name: "Hide", caps: { courtship: 2, eggs: 2, chicks: 2, fledged: 2 } },
    });
  }

  for (let i = 0; i < memberCount; i++) {
    await call("people/invite", { name: `Member ${i}`, email: `${i}@example.com`, role: "member" });
  }

  await until("everyone is invited", () => codes.length === memberCount);
  for (const code of codes) await call("reset/set_password", { code, password });

  const gapCount = nestCount * 7 * 8;
  assert.equal((await call("wanted/list", {})).length, gapCount);
  const preview = await call("appeals/preview", { nest_id: null });
  assert.deepEqual(preview.map(it => it.gap_count), Array(memberCount).fill(gapCount));
  assert.equal(await call("appeals/send", { nest_id: null }), memberCount);
  await until("everyone is mailed", () => appealCount === memberCount);
} finally {
  server.kill();
}
