// Runs in the page before its own code, for clipboard.py, which gives it `waitMs`.

navigator.clipboard.writeText = () => Promise.reject(new DOMException("", "NotAllowedError"));

const notices = () => all(".toast").map((toast) => toast.textContent);

async function main() {
  await click("Pause");
  await click("Pattern");
  await until(() => notices().length > 0);
  await new Promise((resolve) => setTimeout(resolve, waitMs));
  return { notices: notices() };
}
