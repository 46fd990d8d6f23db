// large.sh runs this, with the built server's path.
import assert from "node:assert/strict";
import { spawn } from "node:child_process";
import { once } from "node:events";
import { mkdtempSync, rmSync } from "node:fs";
import { createServer } from "node:net";
import { tmpdir } from "node:os";
import { setTimeout as sleep } from "node:timers/promises";

const itemCount = 3000;
const login = { email: "admin@example.com", password: "a-long-test-password" };
const port = await freePort();
const origin = `http://127.0.0.1:${port}`;
let cookie = "";
let log = "";

async function freePort() {
  const probe = createServer().listen(0, "127.0.0.1");
  await once(probe, "listening");
  const { port } = probe.address();
  await once(probe.close(), "close");
  return port;
}

async function waitForServer() {
  for (let tries = 0; tries < 300; tries++) {
    if (await fetch(`${origin}/healthz`).then((reply) => reply.ok, () => false)) return;
    await sleep(100);
  }
  assert.fail("the server didn't start");
}

async function call(name, parameters = {}) {
  const reply = await fetch(`${origin}/_calls/${name}`, {
    method: "POST",
    headers: { "content-type": "application/json", origin, cookie },
    body: JSON.stringify(parameters),
  });
  const text = await reply.text();
  assert.ok(reply.ok, `${name}: ${text}`);
  cookie ||= reply.headers.getSetCookie().map((line) => line.split(";")[0]).join("; ");
  return JSON.parse(text);
}

async function timed(name, parameters) {
  console.time(name);
  const result = await call(name, parameters);
  console.timeEnd(name);
  return result;
}

// Admin can't review, so it invites a lead, whose link is in the server's log.
async function signInAsLead() {
  await call("account/sign_in", login);
  const lead = { email: "lea@example.com", password: login.password };
  await call("people/invite", { name: "Léa", email: lead.email, role: "lead" });
  const link = /\/reset#([\w.-]+)/;
  for (let tries = 0; tries < 300 && !link.test(log); tries++) await sleep(100);
  cookie = "";
  await call("reset/set_password", { code: log.match(link)[1], password: lead.password });
  await call("account/sign_in", lead);
}

// Each requirement has 19 tests.
async function fill() {
  const qualified = (await call("team/active")).map((person) => person.id);
  const add = (code, kind, source) =>
    call("listing/add", { new: { code, kind, source, qualified, title: "Stall", location: "" } });
  for (let group = 0; group < itemCount / 20; group++) {
    const source = await add(`HLR-${group}`, "requirement", null);
    await Promise.all(Array.from({ length: 19 }, (_, i) => add(`TC-${group}.${i}`, "test", source)));
  }
}

async function moveApprovedGroup(identifier) {
  const { details, derived } = await call("items/get", { identifier });
  const codes = [identifier, ...derived.map((item) => item.code)];
  for (const code of codes) {
    const { reading } = await call("items/get", { identifier: code });
    await call("reviews/record", { seen: reading, verdict: "approved", comment: "" });
  }
  const moved = { ...details, location: "SRD 2" };
  const warned_of = await timed("listing/approvals_at_stake", { identifier, details: moved });
  assert.deepEqual(warned_of.toSorted(), codes.toSorted());
  await timed("listing/update", { identifier, change: { was: details, now: moved }, warned_of });
  assert.ok((await call("register/list")).every((item) => item.status === "awaiting_review"));
}

const folder = mkdtempSync(`${tmpdir()}/register-`);
const server = spawn(process.argv[2], {
  env: {
    PORT: port,
    DATA: folder,
    ADMIN_EMAIL: login.email,
    ADMIN_PASSWORD: login.password,
    SMTP: "log",
  },
  stdio: ["ignore", "ignore", "pipe"],
  timeout: 300_000,
});
server.stderr.on("data", (text) => (log += text));
const stopped = once(server, "exit");
try {
  await waitForServer();
  await signInAsLead();
  await fill();
  assert.equal((await timed("register/list")).length, itemCount);
  assert.equal((await timed("matrix/get")).rows.length, itemCount);
  assert.equal((await timed("desk/mine")).last_reviewer_of.length, itemCount);
  assert.equal((await timed("items/get", { identifier: "HLR-7" })).derived.length, 19);
  await moveApprovedGroup("HLR-7");

  // An identifier with a dot in it mustn't be taken for a file's name.
  assert.ok((await fetch(`${origin}/items/TC-7.1`, { headers: { accept: "text/html" } })).ok);
} finally {
  server.kill();
  await stopped;
  rmSync(folder, { recursive: true });
}
