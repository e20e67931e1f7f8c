"""What the scripts about crashes have in common."""
import shutil
import time


def wait_for_disk():
    """A save takes a moment to reach the disk, and another to come back from it."""
    time.sleep(2)


def wait_for_draws(browser):
    browser.wait_for("document.querySelector('.play :is(.verdict, .choice:not([aria-disabled=true]))')")


def crash(browser, slowdown=1, copy_of=None):
    """Kills the browser, starts it again, and returns as soon as the page appears.

    It starts on the profile that it had, or on a fresh copy of the profile `copy_of`.
    """
    browser.kill()
    if copy_of:
        browser.profile = shutil.copytree(copy_of, f"{browser.profile}-copy", symlinks=True)
    browser.start()
    browser.send("Emulation.setCPUThrottlingRate", rate=slowdown)
    browser.send("Page.navigate", url=browser.url)
    browser.wait_for("document.querySelector('.page')", pause=0)


def expect_to_outlast_crash(browser, labels, read):
    """Presses these buttons, and returns what `read` finds, which a crash mustn't change."""
    for label in labels:
        browser.click(label)
    wait_for_disk()
    before = read(browser)

    crash(browser)
    wait_for_disk()
    after = read(browser)
    assert after == before, f"{labels} was lost\nbefore: {before}\nafter: {after}"
    return after
