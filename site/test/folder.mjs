#!/usr/bin/env node
// Serves the built page from a folder, with nothing at the top of the site. A page test can't do
// that, since it always has the site's files at the top.
import assert from "node:assert/strict"
import { inChromium, serveSite, until } from "./support/chromium.mjs"

const okafors = "#okafor-830080165195-610040085065-720000125130-500120045000"

// Runs in the tab before the page does.
function prepare() {
  navigator.clipboard.writeText = async text => { window.copied = text }
}

async function checkFolder(folder, ending = "") {
  const site = await serveSite(folder)
  const url = site.url + ending
  await inChromium(url + okafors, `(${prepare})()`, async run => {
    // A question that's asked just as the tab reloads gets no answer.
    const waitFor = (what, expression) => until(what, () => run(expression).catch(() => false))
    for (const isReloaded of [false, true]) {
      if (isReloaded) await run("window.isLeaving = true; setTimeout(() => location.reload())")
      await waitFor(
        `${folder} shows the family`,
        `!window.isLeaving && document.querySelector("h2").textContent === "Meet the Okafors"`,
      )
      await waitFor(`the address is just ${folder}${ending}`, `location.href === "${url}"`)
      await run(`document.querySelector(".sharing button").click()`)
      await waitFor("the link is copied", `"copied" in window`)
      assert.equal(await run("copied"), url + okafors)
    }

    // A browser with no window may not ask for the icon.
    for (const file of await run(`[...document.querySelectorAll("link")].map(it => it.href)`)) {
      await (await fetch(file)).arrayBuffer()
    }
  })
  assert.deepEqual(site.missed, [])
}

await checkFolder("/")
await checkFolder("/dog/")
await checkFolder("/dog/", "index.html")
await checkFolder("/games/dog%20days/", "?class=4b&term=2")
