// sound.py puts this ahead of the page's own script. It gives the page an audio context that
// renders into memory, and stops that context's clock for each key, so no result depends on how
// fast the machine is.
const rate = 48000;

// Each note has this many seconds to itself, so that the one before it has died away.
const slot = 3;
const slots = 88 + 24;

let audio;
let isMuted = false;

// A browser allows no sound until a key has been pressed, or a finger has been lifted. The context
// is then "starting" for a moment, before it's "running".
let phase = "running";
Object.defineProperty(navigator.userActivation, "hasBeenActive", { get: () => phase !== "refused" });

window.AudioContext = class extends OfflineAudioContext {
  constructor() {
    super(1, slots * slot * rate, rate);
    audio = this;
  }

  get state() { return phase === "running" ? "running" : "suspended"; }

  // The page would otherwise restart the clock.
  async resume() {}
};

const restartClock = () => OfflineAudioContext.prototype.resume.call(audio);

// The notes on the way to a new one are left unplugged.
AudioBufferSourceNode.prototype.connect = function (next) {
  return isMuted ? next : AudioNode.prototype.connect.call(this, next);
};

const litNote = () => document.querySelector(".key.lit").dataset.note;

async function pressSilently(code) {
  isMuted = true;
  await press(code);
  isMuted = false;
}

let rendered;

async function advanceTo(seconds) {
  const stopped = audio.suspend(seconds);
  if (rendered) restartClock(); else rendered = audio.startRendering();
  await stopped;
}

let slotsUsed = 0;

// Holds a key in the next slot, and gives the time at which it went down.
async function hold(code, seconds) {
  await advanceTo(++slotsUsed * slot);
  const at = audio.currentTime;
  await key("keydown", code);
  await advanceTo(at + seconds);
  await key("keyup", code);
  return at;
}

// Travels up and down the piano. Each new note is played again aloud, by repeating its key.
async function playEachNoteOnce() {
  const pressedAt = new Map();
  for (const progression of ["Anthem", "Canon", "Rainfall"]) {
    for (const shape of ["12345678", "87654321"]) {
      await click("Start over");
      await click(progression);
      for (let bar = 0; bar < 12; bar++) {
        for (const digit of shape) {
          await pressSilently(`Digit${digit}`);
          if (!pressedAt.has(litNote())) pressedAt.set(litNote(), await hold(`Digit${digit}`, 0.25));
        }
        document.activeElement.blur();
        await pressSilently("Space");
      }
    }
  }
  return pressedAt;
}

// Begins a line in silence, and presses all its keys at one instant of the audio's clock, which it gives.
async function pressAllAtOnce(bass, digits, during, mutedCount = 0) {
  await advanceTo(++slotsUsed * slot);
  await click("Start over");
  await click(bass);
  await advanceTo(++slotsUsed * slot);
  phase = during;
  for (const [i, digit] of [...digits].entries()) await (i < mutedCount ? pressSilently : press)(`Digit${digit}`);
  phase = "running";
  return audio.currentTime;
}

// What's played before the context runs should sound as it would on one that's running. If sound was
// still refused, that's only the last press.
async function playEarlyAndOnTime() {
  const pairs = [];
  for (const [bass, digits, during] of [
    ["Rolling", "8765432", "refused"],
    ["Block chords", "1", "refused"],
    ["Block chords", "181833333", "refused"],
    ["Rolling", "135", "starting"],
  ]) {
    const earlyAt = await pressAllAtOnce(bass, digits, during);
    const mutedCount = during === "refused" ? digits.length - 1 : 0;
    const onTimeAt = await pressAllAtOnce(bass, digits, "running", mutedCount);
    pairs.push({ digits, during, earlyAt, onTimeAt });
  }
  return pairs;
}

const peakOf = samples => samples.reduce((most, it) => Math.max(most, Math.abs(it)), 0);

// How much of one frequency there is in the samples, by Goertzel's method.
function strengthAt(samples, hertz) {
  const push = 2 * Math.cos(2 * Math.PI * hertz / rate);
  let last = 0, before = 0;
  for (let i = 0; i < samples.length; i++) {
    const next = samples[i] + push * last - before;
    before = last;
    last = next;
  }
  return Math.sqrt(last * last + before * before - push * last * before);
}

// A note's pitch is its lowest strong partial. This isn't told which note to expect.
function pitchOf(samples) {
  const eased = samples.map((it, i) => it * Math.sin(Math.PI * i / samples.length) ** 2);

  // A quarter of a second blurs a partial over more than this many hertz, so none is missed.
  const step = 4;
  const strengths = Array.from({ length: 4400 / step }, (_, i) => strengthAt(eased, i * step));
  const strong = Math.max(...strengths) / 4;
  const near = step * strengths.findIndex((it, i) => it > strong && it >= strengths[i + 1]);
  const around = Array.from({ length: 101 }, (_, i) => near + step * (i / 50 - 1));
  const closer = around.map(hertz => strengthAt(eased, hertz));
  return around[closer.indexOf(Math.max(...closer))];
}

async function measure() {
  while (!audio) await settle();
  await click("Off");
  await click("I say so");
  const pressedAt = await playEachNoteOnce();

  // A line that begins with these keys comes to D4, which isn't in the chord, so it's damped.
  await click("Start over");
  await click("Anthem");
  await pressSilently("Digit1");
  const releasedAt = await hold("Digit2", 0.2);
  const heldAt = await hold("Digit2", 2.5);

  const slidAt = await pressAllAtOnce("Off", "12345678", "refused");
  const slidTo = litNote();
  const pairs = await playEarlyAndOnTime();

  restartClock();
  const sound = (await rendered).getChannelData(0);
  const part = (from, seconds) =>
    sound.subarray(Math.round(from * rate), Math.round((from + seconds) * rate));

  return {
    level_before_playing: peakOf(part(0, slot - 0.01)),
    released_level: peakOf(part(releasedAt + 2, 0.5)),
    held_level: peakOf(part(heldAt + 2, 0.5)),
    slide: { lit: slidTo, hertz: pitchOf(part(slidAt, 0.25)) },
    early: pairs.map(({ digits, during, earlyAt, onTimeAt }) => {
      const [early, onTime] = [part(earlyAt, 0.25), part(onTimeAt, 0.25)];
      return { digits, during, error: peakOf(early.map((it, i) => it - onTime[i])) / peakOf(onTime) };
    }),
    presses: [...pressedAt].map(([lit, at]) => {
      const note = part(at, 0.25);
      const level = peakOf(note);
      const delay_ms = 1000 * note.findIndex(it => Math.abs(it) > level / 10) / rate;
      return { lit, level, delay_ms, hertz: pitchOf(note) };
    }),
  };
}
