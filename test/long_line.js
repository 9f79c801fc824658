// long_line.py puts this ahead of the page's own script. It plays a long line, reloads, and plays on.
// The line is over `song`, unless that's empty. With `jumps`, it asks for one every ten notes.
const noteCount = 10000;

// Nothing here listens, and a browser would hold back the sound of every note.
delete window.AudioContext;

let written = 0;
const setItem = Storage.prototype.setItem;
Storage.prototype.setItem = function (key, value) {
  written += value.length;
  setItem.call(this, key, value);
};

let download;
URL.createObjectURL = file => (download = file, "#");
HTMLAnchorElement.prototype.click = () => {};

const settle = () => new Promise(done => setTimeout(done));

async function click(label) {
  [...document.querySelectorAll("button")].find(it => it.textContent.trim() === label).click();
  await settle();
}

async function useChords(opener, text) {
  await click(opener);
  const field = document.querySelector("textarea");
  field.value = text;
  field.dispatchEvent(new InputEvent("input", { bubbles: true }));
  await click("Use these chords");
}

async function tap(code) {
  for (const type of ["keydown", "keyup"]) {
    document.getElementById("instrument").dispatchEvent(new KeyboardEvent(type, { code, bubbles: true }));
    await Promise.resolve();
  }
}

// Taps keys in no pattern. It gives the middle one's time, and the most that any of them wrote.
async function play(count) {
  const times = [], sizes = [];
  for (let i = 0; i < count; i++) {
    if (jumps && i % 10 === 0) await tap(i % 20 === 0 ? "KeyX" : "KeyZ");
    const code = `Digit${1 + (i * i + (i >> 3)) % 8}`;
    const start = performance.now();
    written = 0;
    await tap(code);
    times.push(performance.now() - start);
    sizes.push(written);

    // Drawing a frame for every note would take minutes.
    if (i % 100 === 0) await settle();
  }
  const ms = times.sort((a, b) => a - b)[Math.floor(count / 2)];
  return { ms, slowest_ms: Math.max(...times), written: Math.max(...sizes) };
}

async function savedFile() {
  await click("Save MIDI");
  return [...new Uint8Array(await download.arrayBuffer())];
}

async function measure() {
  while (!document.getElementById("instrument")) await settle();
  const opened_ms = performance.now();
  if (!window.name) {
    if (song) await useChords("My song", song);
    await play(1);
    await click("4 notes");
    await click("Block chords");

    // With no wait here, the page's tasks never see an empty line between the two.
    click("Start over");
    const short = await play(500);
    await play(noteCount / 2);
    if (song) await useChords("Edit", song.replace("Am", "Em"));
    await play(noteCount / 2 - 500);
    window.name = JSON.stringify({ short, before: await savedFile() });
    location.reload();
    return;
  }

  const found = { ...JSON.parse(window.name), opened_ms, after: await savedFile(), long: await play(500) };
  const chords = document.querySelectorAll(".chord").length;
  report({ ...found, chords, kept: Object.values(localStorage).join("").length });
}

const report = found => fetch("/report", { method: "POST", body: JSON.stringify(found) });

addEventListener("load", () => measure().catch(error => report({ error: error.stack })));
