// large.sh runs this, with the built server's path.
import assert from "node:assert/strict";
import { spawn } from "node:child_process";
import { once } from "node:events";
import { mkdtempSync, rmSync } from "node:fs";
import { createServer } from "node:net";
import { tmpdir } from "node:os";
import { setTimeout as sleep } from "node:timers/promises";

const itemCount = 3000;
const login = { email: "admin@example.com", password: "a-long-test-password" };
const leadEmail = "lea@example.com";
const engineerEmail = "anne@example.com";
const port = await freePort();
const origin = `http://127.0.0.1:${port}`;
let cookie = "";
let log = "";

async function freePort() {
  const probe = createServer().listen(0, "127.0.0.1");
  await once(probe, "listening");
  const { port } = probe.address();
  await once(probe.close(), "close");
  return port;
}

async function waitForServer() {
  for (let tries = 0; tries < 300; tries++) {
    if (await fetch(`${origin}/healthz`).then((reply) => reply.ok, () => false)) return;
    await sleep(100);
  }
  assert.fail("the server didn't start");
}

async function call(name, parameters = {}) {
  const reply = await fetch(`${origin}/_calls/${name}`, {
    method: "POST",
    headers: { "content-type": "application/json", origin, cookie },
    body: JSON.stringify(parameters),
  });
  const text = await reply.text();
  assert.ok(reply.ok, `${name}: ${text}`);
  cookie ||= reply.headers.getSetCookie().map((line) => line.split(";")[0]).join("; ");
  return JSON.parse(text);
}

async function timed(name, parameters) {
  const start = performance.now();
  const result = await call(name, parameters);
  const seconds = (performance.now() - start) / 1000;
  console.log(`${name}: ${seconds.toFixed(3)} s`);
  assert.ok(seconds < 10, `${name} took too long`);
  return result;
}

async function signIn(email) {
  cookie = "";
  await call("account/sign_in", { ...login, email });
}

// The invitation's link is in the server's log.
async function hire(name, email, role) {
  await signIn(login.email);
  log = "";
  await call("people/invite", { name, email, role });
  const link = /\/reset#([\w.-]+)/;
  for (let tries = 0; tries < 300 && !link.test(log); tries++) await sleep(100);
  cookie = "";
  await call("reset/set_password", { code: log.match(link)[1], password: login.password });
}

// Admin can't review, so it invites a lead.
async function signInAsLead() {
  await hire("Léa", leadEmail, "lead");
  await signIn(leadEmail);
}

// Each requirement has 19 tests.
async function fill() {
  const qualified = (await call("team/active")).map((person) => person.id);
  const add = (code, kind, source) =>
    call("listing/add", { new: { code, kind, source, qualified, title: "Stall", location: "" } });
  for (let group = 0; group < itemCount / 20; group++) {
    const source = await add(`HLR-${group}`, "requirement", null);
    await Promise.all(Array.from({ length: 19 }, (_, i) => add(`TC-${group}.${i}`, "test", source)));
  }
}

async function moveApprovedGroup(identifier) {
  const { details, derived } = await call("items/get", { identifier });
  const codes = [identifier, ...derived.map((item) => item.code)];
  for (const code of codes) {
    const { reading } = await call("items/get", { identifier: code });
    await call("reviews/record", { seen: reading, verdict: "approved", comment: "" });
  }
  const moved = { ...details, location: "SRD 2" };
  const warned_of = await timed("listing/approvals_at_stake", { identifier, details: moved });
  assert.deepEqual(warned_of.toSorted(), codes.toSorted());
  await timed("listing/update", { identifier, change: { was: details, now: moved }, warned_of });
  assert.ok((await call("register/list")).every((item) => item.status === "awaiting_review"));
}

async function reinstateApprovedGroup(identifier) {
  const { derived, details, reading } = await call("items/get", { identifier });
  await call("reviews/record", { seen: reading, verdict: "approved", comment: "" });
  for (const code of [...derived.map((item) => item.code), identifier]) {
    await call("retiring/retire", { seen: (await call("items/get", { identifier: code })).subject });
  }
  const everyone = (await call("team/active")).map((person) => person.id);
  const qualified = { was: details.qualified, now: everyone };
  assert.equal((await timed("retiring/reinstate", { seen: reading.subject, qualified })).length, 2);
  const items = await call("register/list");
  assert.equal(items.find((item) => item.code === identifier).status, "awaiting_review");
  assert.equal(items.filter((item) => item.status === "retired").length, derived.length);
}

async function reviseApprovedGroup(identifier) {
  const { derived, subject } = await call("items/get", { identifier });
  for (const [at, { code }] of derived.entries()) {
    const { reading } = await call("items/get", { identifier: code });
    const verdict = at === 0 ? "changes_requested" : "approved";
    await call("reviews/record", { seen: reading, verdict, comment: "Read it." });
  }
  await signIn(engineerEmail);
  const { commitment } = await call("signing_on/preview", { identifier });
  await call("signing_on/sign_on", { seen: commitment });
  await timed("revisions/issue", { seen: subject, note: "Gave the tolerance." });
  const statuses = (await call("items/get", { identifier })).derived.map((item) => item.status);
  assert.deepEqual(statuses, ["changes_requested", ...Array(18).fill("awaiting_review")]);
}

async function readScreens() {
  await signInAsLead();
  await fill();
  assert.equal((await timed("register/list")).length, itemCount);
  assert.equal((await timed("matrix/get")).rows.length, itemCount);
  assert.equal((await timed("desk/mine")).last_reviewer_of.length, itemCount);
  assert.equal((await timed("items/get", { identifier: "HLR-7" })).derived.length, 19);
  await moveApprovedGroup("HLR-7");
  await hire("Anne", engineerEmail, "engineer");
  await signIn(leadEmail);
  await reinstateApprovedGroup("HLR-8");
  await reviseApprovedGroup("HLR-9");

  // An identifier with a dot in it mustn't be taken for a file's name.
  assert.ok((await fetch(`${origin}/items/TC-7.1`, { headers: { accept: "text/html" } })).ok);
}

const encoded = (text) => Buffer.from(text).toString("base64");
const download = () => fetch(`${origin}/register.csv`, { headers: { cookie } }).then((it) => it.text());

// Returns how many items were new, changed and unchanged.
async function importFile(text) {
  const file = encoded(text);
  const seen = await timed("importing/preview", { file });
  await timed("importing/confirm", { file, seen });
  return [seen.new.length, seen.changed, seen.unchanged];
}

// Each item derives from the one in the next row.
function chain(prefix, count, title = "Stall", location = "") {
  const rows = Array.from({ length: count }, (_, i) => {
    const source = i + 1 < count ? `${prefix}-${i + 1}` : "";
    return `${prefix}-${i};Requirement;${title};${location};${source};Anne, Bruno`;
  });
  return ["Item;Kind;Title;Location;Derives from;Qualified", ...rows].join("\r\n");
}

async function replaceLeaver() {
  for (const name of ["Anne", "Bruno", "Denis"]) await hire(name, `${name}@example.com`, "engineer");
  await signInAsLead();
  assert.deepEqual(await importFile(chain("HLR", itemCount)), [itemCount, 0, 0]);
  const sheet = await download();
  assert.deepEqual(await importFile(sheet), [0, 0, itemCount]);
  assert.deepEqual(await importFile(sheet.replaceAll("Bruno", "Denis")), [0, itemCount, 0]);
}

async function checkReplacement() {
  const items = await call("register/list");
  assert.equal(items.length, itemCount);
  for (const item of items) assert.deepEqual(item.independent, ["Anne", "Denis"]);
}

// The files that are accepted have 5,000 items, and nearly 5 MB.
async function tryLimits() {
  const fullest = (letter) => chain("LLR", 5000, letter.repeat(160), letter.repeat(300));
  assert.deepEqual(await importFile(fullest("é")), [5000, 0, 0]);
  assert.deepEqual(await importFile(fullest("è")), [0, 5000, 0]);
  const preview = (text) => call("importing/preview", { file: encoded(text) });
  await assert.rejects(preview(chain("TC", 5001)), /more than 5,000 items/);
  await assert.rejects(preview("Item;Notes\nA;".padEnd(5_000_001, "x")), /larger than 5 MB/);
}

async function serve(folder, work) {
  const server = spawn(process.argv[2], {
    env: {
      PORT: port,
      DATA: folder,
      ADMIN_EMAIL: login.email,
      ADMIN_PASSWORD: login.password,
      SMTP: "log",
    },
    stdio: ["ignore", "ignore", "pipe"],
    timeout: 300_000,
  });
  server.stderr.on("data", (text) => (log += text));
  const stopped = once(server, "exit");
  try {
    await waitForServer();
    await work();
  } finally {
    server.kill();
    await stopped;
  }
}

// Starts with no data, and restarts the server between the stages.
async function inStages(...stages) {
  const folder = mkdtempSync(`${tmpdir()}/register-`);
  try {
    for (const stage of stages) await serve(folder, stage);
  } finally {
    rmSync(folder, { recursive: true });
  }
}

await inStages(readScreens);
await inStages(replaceLeaver, checkReplacement, tryLimits);
