"""Puts onlooker.js in the page that piano.py plays, to see whether anything moves."""
import pathlib

from piano import Piano

ONLOOKER = pathlib.Path(__file__).with_name("onlooker.js").read_text()


class WatchedPiano(Piano):
    """A first visit, in a window of any size, in which the onlooker sees every frame."""

    def __init__(self, tab, width, height, is_phone=False):
        tab.resize(width, height, is_phone)
        tab.forget_storage()
        super().__init__(tab)
        tab.call("Animation.setPlaybackRate", playbackRate=0)
        tab.run(f"{ONLOOKER}\nonlooker.start()")

    def frame(self):
        return self.tab.run("onlooker.playFrame()")
