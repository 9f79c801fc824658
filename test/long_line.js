// Plays long lines quickly, for long_line.py and the scripts in slow/, and measures each press.

// Nothing here listens, and a browser would hold back the sound of every note.
delete window.AudioContext;

let written = 0;
const setItem = Storage.prototype.setItem;
Storage.prototype.setItem = function (key, value) {
  written += value.length;
  setItem.call(this, key, value);
};

const openedMs = new Promise(done => addEventListener("load", async () => {
  while (!document.getElementById("instrument")) await settle();
  done(performance.now());
}));

async function useChords(opener, text) {
  await click(opener);
  const field = document.querySelector("textarea");
  field.value = text;
  field.dispatchEvent(new InputEvent("input", { bubbles: true }));
  await click("Use these chords");
}

// Presses keys in no pattern. It gives the middle one's time, and the most that any of them wrote.
// With `jumps`, it asks for one every ten notes.
async function play(count, jumps = false) {
  const times = [], sizes = [];
  for (let i = 0; i < count; i++) {
    if (jumps && i % 10 === 0) await press(i % 20 === 0 ? "KeyX" : "KeyZ", letTasksRun);
    const code = `Digit${1 + (i * i + (i >> 3)) % 8}`;
    const start = performance.now();
    written = 0;
    await press(code, letTasksRun);
    times.push(performance.now() - start);
    sizes.push(written);

    // Drawing a frame for every note would take minutes.
    if (i % 100 === 0) await settle();
  }
  const ms = times.sort((a, b) => a - b)[Math.floor(count / 2)];
  return { ms, slowest_ms: Math.max(...times), written: Math.max(...sizes) };
}

// The line is over `song`, unless that's empty. This gives what `play` measured while it was short.
async function playLongLine(noteCount, song, jumps) {
  if (song) await useChords("My song", song);
  await play(1, jumps);
  await click("4 notes");
  await click("Block chords");

  // With no wait here, the page's tasks never see an empty line between the two.
  click("Start over");
  const short = await play(500, jumps);
  await play(noteCount / 2, jumps);
  if (song) await useChords("Edit", song.replace("Am", "Em"));
  await play(noteCount / 2 - 500, jumps);
  return short;
}
