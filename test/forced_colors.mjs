#!/usr/bin/env node
// Plays one question with high-contrast colors, light and dark, and reads what's drawn from its pixels.
import assert from "node:assert/strict";
import { withPage } from "./support/chromium.mjs";

const suits = { "♠": "spades", "♥": "hearts", "♦": "diamonds", "♣": "clubs" };
const cards = "8♣ 12♠ 7♥ 4♠ 9♠ 2♦ 6♠ 7♦ 3♣ 5♥"
  .split(" ")
  .map((card) => `Card { rank: ${parseInt(card)}, suit: :${suits[card.at(-1)]} }`);

// This number's first question is the one about the second face card.
const oneFaceHand = `Seed { number: 9, stacked: [${cards.join(", ")}] }`;

const faults = [];
const contrast = (a, b) => (Math.max(a, b) + 0.05) / (Math.min(a, b) + 0.05);

await withPage(oneFaceHand, async (page) => {
  const texts = (selector) =>
    page.run((selector) => [...document.querySelectorAll(selector)].map((it) => it.textContent), selector);

  async function inEachTheme(check) {
    for (const theme of ["light", "dark"]) {
      await page.setTheme(theme);
      const [paper] = await page.pixels({ x: 0, y: 0, width: 1, height: 1 });
      await check((isRight, fault) => isRight || faults.push(`${theme}: ${fault}`), paper);
    }
  }

  // How much of the width of `across` stands out from the paper, at the height of `box`.
  async function inked(across, box, paper) {
    const row = await page.pixels({ ...across, y: box.y + box.height / 2 - 0.5, height: 1 });
    return row.filter((pixel) => contrast(pixel, paper) >= 3).length / row.length;
  }

  // The first card has 5.5 seconds.
  const checkCountdown = (share) =>
    inEachTheme(async (expect, paper) => {
      const [card, fuse] = await page.boxes(".next, .fuse");
      const shown = await inked(card, fuse, paper);
      expect(Math.abs(shown - share) < 0.05, `the countdown is at ${shown}, and not ${share}`);
    });

  async function showCard(card) {
    await page.run((card) => {
      const slider = document.querySelector("[type=range]");
      slider.value = card;
      slider.dispatchEvent(new Event("input", { bubbles: true }));
    }, card);
    await page.wait(50);
  }

  async function checkBars(card, percents) {
    await showCard(card);
    await inEachTheme(async (expect, paper) => {
      const [rows, bars] = [await page.boxes(".counts li"), await page.boxes(".bar")];
      for (const [at, percent] of percents.entries()) {
        const shown = 100 * (await inked(rows[at], bars[at], paper));
        expect(Math.abs(shown - percent) < 1, `at card ${card}, ${percent}% has a bar of ${shown}%`);
      }
    });
  }

  // Each name has a sample beside it, which has the color and the dashes of its own line alone.
  const checkKeys = () =>
    inEachTheme(async (expect, paper) => {
      const looks = (selector) =>
        page.run((selector) => [...document.querySelectorAll(selector)].map((it) => ({
          answer: it.dataset.answer ?? it.closest("li").querySelector(".answer-name").textContent,
          color: getComputedStyle(it).stroke,
          dashes: getComputedStyle(it).strokeDasharray,
        })), selector);
      const [lines, samples] = [await looks(".plot polyline"), await looks(".counts .sample line")];
      expect(samples.length === 4, `${samples.length} of 4 names have a sample of their line`);
      for (const sample of samples) {
        for (const line of lines) {
          const isOwn = line.answer === sample.answer;
          const isRight = (line.color === sample.color) === isOwn && (line.dashes === sample.dashes) === isOwn;
          expect(isRight, `the sample for ${sample.answer} is wrong about the line for ${line.answer}`);
        }
      }

      for (const box of await page.boxes(".counts .sample")) {
        expect(box.width > 0 && (await inked(box, box, paper)) > 0.2, "a sample can't be seen");
      }
    });

  // How much an element stands out: the most that hiding it changes any pixel, as a contrast.
  async function prominence(selector) {
    const setVisibility = (value) =>
      page.run((selector, value) => void (document.querySelector(selector).style.visibility = value), selector, value);
    const [{ x, y, width, height }] = await page.boxes(selector);
    const around = { x: x - 2, y: y - 2, width: width + 4, height: height + 4 };
    const shown = await page.pixels(around);
    await setVisibility("hidden");
    const hidden = await page.pixels(around);
    await setVisibility("");
    return shown.reduce((most, pixel, at) => Math.max(most, contrast(pixel, hidden[at])), 1);
  }

  // A shape has no words to fall back on. So each kind of shape on the screen has to stand out as
  // much as it does in ordinary colors, or else by 3 to 1.
  async function checkShapes() {
    const shapes = await page.run(() => {
      const kinds = new Map();
      for (const shape of document.querySelectorAll("main :is(div, span):empty, main svg, main polyline")) {
        const { width, height, bottom } = shape.getBoundingClientRect();
        const kind = `${shape.tagName} ${shape.getAttribute("class") ?? ""} ${shape.dataset.answer ?? ""}`.trim();
        if (width * height > 0 && bottom < innerHeight) kinds.set(kind, shape);
      }

      for (const [kind, shape] of kinds) shape.dataset.shape = kind;
      return [...kinds.keys()];
    });
    assert(shapes.length >= 3);
    for (const shape of shapes) {
      const selector = `[data-shape="${shape}"]`;
      await page.setTheme("ordinary");
      const least = Math.min(3, 0.9 * (await prominence(selector)));
      await inEachTheme(async (expect) => expect((await prominence(selector)) >= least, `${shape} fades`));
    }
  }

  for (const rival of ["Hare", "Fox", "Owl"]) await page.click(`Take ${rival}'s seat`);
  await page.click("Deal the cards");
  assert.deepEqual(await texts(".stage h2"), ["When will the second face card turn up?"]);
  await page.wait(1000);
  await checkCountdown(0.8);
  await page.wait(2750);
  await checkCountdown(0.3);
  await checkShapes();

  await page.click("Pause");
  await inEachTheme(async (expect, paper) => {
    for (const box of [(await page.boxes(".hand li"))[0], (await page.boxes(".seats li"))[0]]) {
      expect((await inked(box, box, paper)) === 0, "the table shows through the pause");
    }
  });
  await page.click("Resume");

  await page.press("q 1 d x u g");
  await page.wait(35_000);
  await checkBars(6, [0, 24, 44, 32]);
  await checkBars(10, [0, 0, 0, 100]);
  await checkKeys();
  for (let card = 0; card < 10; card++) {
    await showCard(card);
    await checkBars(card, (await texts(".counts .chance")).map((chance) => parseInt(chance)));
  }

  await showCard(4);
  await checkShapes();
});

for (const fault of faults) console.error(fault);
process.exitCode = faults.length === 0 ? 0 : 1;
