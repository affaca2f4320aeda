#!/usr/bin/env node
// Checks the built page's layout with the browser's text enlarged, which a page test can't do.
import { readFileSync } from "node:fs";
import { withTab } from "./lib/chromium.mjs";

const textSizes = [16, 20, 24];

// These are common screens' widths, those at which the layout changes, and a spread of others.
const widths = [390, 768, 1024, 1366, 700, 701, 1000, 1001, 1920];
for (let width = 430; width < 1700; width += 70) widths.push(width);

const plan = JSON.stringify({ counts: [5, 2, 1, 1, 1] });
const oldSave = name => readFileSync(new URL(`../src/state/old_saves/${name}.json`, import.meta.url), "utf8");

// This runs in the page, and lists what's wrong with its layout.
function faultsInLayout(textSize) {
  const find = selector => document.querySelector(selector);
  const box = element => element?.getBoundingClientRect();
  const overlap = (a, b) => a.left < b.right && b.left < a.right && a.top < b.bottom && b.top < a.bottom;
  const holds = (outer, inner) =>
    outer.left - 1 <= inner.left && inner.right <= outer.right + 1
    && outer.top - 1 <= inner.top && inner.bottom <= outer.bottom + 1;

  // The picture is 1,200 by 700, and a narrow canvas cuts off mostly its left.
  const canvas = box(find(".stage canvas"));
  const scale = canvas.height / 700;
  const left = canvas.left - 0.85 * (1200 * scale - canvas.width);
  const inPicture = (x, y, width, height) =>
    new DOMRect(left + x * scale, canvas.top + y * scale, width * scale, height * scale);

  const faults = [];
  const page = document.documentElement;
  if (getComputedStyle(page).fontSize !== `${textSize}px`) faults.push("the text isn't that size");
  if (page.scrollWidth > page.clientWidth) faults.push("the page scrolls sideways");

  // The trick's name is tilted, so its box is higher than its banner.
  const parts = Object.entries({
    "the board": inPicture(432, 105, 124, 66),
    "the trick's name": inPicture(388, 58, 212, 44),
    "the gauges": box(find(".gauges")),
    "the card": box(find(".portrait")),
    "the notice": box(find(".notice")),
  }).filter(([, part]) => part);
  for (const [at, [name, part]] of parts.entries()) {
    if (!holds(box(find(".stage")), part)) faults.push(`the stage cuts off ${name}`);
    for (const [otherName, other] of parts.slice(0, at)) {
      if (overlap(part, other)) faults.push(`${name} and ${otherName} overlap`);
    }
  }

  for (const part of document.querySelectorAll(".gauges *, .portrait > *, .notice > *, .stage button")) {
    const isWhole = holds(box(part.closest(".gauges, .portrait, .notice")), box(part))
      && part.scrollWidth <= part.clientWidth + 1;
    if (part.innerText && !isWhole) faults.push(`"${part.innerText.split("\n")[0]}" spills out`);
  }

  const story = find(".portrait ol");
  if (story) {
    const threeLines = 3 * parseFloat(getComputedStyle(story).lineHeight);
    if (!(story.clientHeight + 1 >= Math.min(story.scrollHeight, threeLines))) {
      faults.push("under three lines of the story show");
    }
  }

  return faults;
}

await withTab(async tab => {
  async function check(scene) {
    for (const textSize of textSizes) {
      await tab.send("Page.setFontSizes", { fontSizes: { standard: textSize } });
      for (const width of widths) {
        const screen = { width, height: width > 1366 ? 1080 : 768, deviceScaleFactor: 1, mobile: false };
        await tab.send("Emulation.setDeviceMetricsOverride", screen);
        const faults = await tab.run(faultsInLayout, textSize);
        if (faults.length === 0) continue;
        console.log(`${scene}, ${width} wide with text of ${textSize} px: ${faults.join(", ")}`);
        process.exitCode = 1;
      }
    }
  }

  const press = label => tab.run(label => {
    const buttons = [...document.querySelectorAll("button")];
    buttons.find(button => (button.ariaLabel ?? button.innerText.trim()) === label).click();
  }, label);

  const playUntil = time => tab.run(async time => {
    while (document.querySelector(".gauges dd").innerText < time) await playFrame(200);
  }, time);

  // Steps through the people until a card has this in it.
  const follow = text => tab.run(async text => {
    for (let tries = 0; !document.querySelector(".portrait")?.innerText.includes(text); tries++) {
      if (tries === 200) throw new Error(`no card has "${text}"`);
      document.querySelector(".page").dispatchEvent(new KeyboardEvent("keydown", { key: "b", bubbles: true }));
      await playFrame(0);
    }
  }, text);

  // A touch screen has larger controls and text.
  for (const enabled of [false, true]) {
    console.log(enabled ? "With a touch screen" : "With a mouse");
    await tab.send("Emulation.setTouchEmulationEnabled", { enabled });
    await tab.open({ plan, season: "damaged" });
    await check("The first morning, with a warning");
    await press("Open the stall");
    await playUntil("10:36");
    await check("10:36");
    await follow("Dalia A.");
    await check("10:36 with a card");
    await playUntil("12:20");
    await follow("Oscar O.");
    await follow("Send away");
    await check("Oscar O. at 12:20");

    // The eighth day has a cashier, long stories, and takings of four figures.
    await tab.open({ plan, season: oldSave("heat_wave_season") });
    await press("Open the stall");
    await press("4×");
    await playUntil("12:00");
    await follow("They've paid");
    await check("Someone who has paid");
    await press("Skip to evening");
    await playUntil("19:50");
    await follow("Walked away. Too late");
    await check("The replay");

    await tab.open({ season: oldSave("ten_days") });
    await check("The farewell");
  }
});
