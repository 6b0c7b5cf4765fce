#!/usr/bin/env node
// Provides the port Screenshots to the tests in site/src/pixels/, which can't read a file.
import { readFileSync } from "node:fs";
import { createInterface } from "node:readline";
import { inflateSync } from "node:zlib";

// What each of PNG's five filters predicts a byte to be, from its neighbors.
function predict(filter, left, above, corner) {
  if (filter < 4) return [0, left, above, (left + above) >> 1][filter];

  const miss = (byte) => Math.abs(left + above - corner - byte);
  const better = miss(left) <= miss(above) ? left : above;
  return miss(better) <= miss(corner) ? better : corner;
}

// The picture's rows, with three bytes to a pixel.
function decode(png) {
  const [width, height] = [png.readUInt32BE(16), png.readUInt32BE(20)];
  const [depth, colorType, interlacing] = [png[24], png[25], png[28]];
  if (depth !== 8 || colorType !== 2 || interlacing) throw new Error("this PNG isn't plain RGB");

  const chunks = [];
  for (let at = 8; at < png.length; at += png.readUInt32BE(at) + 12) {
    const kind = png.toString("latin1", at + 4, at + 8);
    if (kind === "IDAT") chunks.push(png.subarray(at + 8, at + 8 + png.readUInt32BE(at)));
  }

  const bytes = inflateSync(Buffer.concat(chunks));
  const stride = 1 + width * 3;
  let above = Buffer.alloc(width * 3);
  return Array.from({ length: height }, (_, y) => {
    const row = bytes.subarray(y * stride + 1, (y + 1) * stride);
    for (let i = 0; i < row.length; i++) {
      row[i] += predict(bytes[y * stride], i < 3 ? 0 : row[i - 3], above[i], i < 3 ? 0 : above[i - 3]);
    }

    above = row;
    return row;
  });
}

let rows = [];

const operations = {
  "Screenshots.theme": () => process.env.THEME ?? null,

  "Screenshots.open"(name) {
    rows = decode(readFileSync(`tmp/screenshots/${name}.png`));
    return null;
  },

  "Screenshots.crop"(x, y, width, height) {
    const strips = rows.slice(y, y + height).map((row) => row.subarray(x * 3, (x + width) * 3));
    const pixels = Buffer.concat(strips);
    if (x < 0 || y < 0 || pixels.length !== width * height * 3) throw new Error("off the screen");
    return pixels.toString("base64");
  },
};

for await (const line of createInterface({ input: process.stdin })) {
  const { reset, op, args } = JSON.parse(line);
  try {
    console.log(JSON.stringify({ ok: reset ? null : operations[op](...args) }));
  } catch (error) {
    console.log(JSON.stringify({ stop: error.message }));
  }
}
