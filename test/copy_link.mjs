#!/usr/bin/env node
// Copying a link in a browser that refuses, which a page test's browser never does.
import { becomes, runTests } from "./chromium.mjs"

const messages = ["The link is copied.", "This browser wouldn't copy it. Use the link in the address bar."]

await runTests({
  async "if the browser won't copy a link, the page says so, and not that it's copied"(tab) {
    await tab.visit("/?quarry=tricky-7")
    await tab.run(() => {
      navigator.clipboard.writeText = () => Promise.reject(new DOMException("", "NotAllowedError"))
    })
    await tab.click("Copy a link to this puzzle")
    await becomes(async () => {
      const [page] = await tab.texts("body")
      return messages.filter(message => page.includes(message))
    }, [messages[1]])
  },
})
