// Adds believable typing mistakes to clean text, and keeps an exact record of each one.

pub module

import ./keyboard
import ./layouts

pub type Hand = keyboard.Hand
pub type Key = keyboard.Key
pub type Keystroke = keyboard.Keystroke
pub type Layout = keyboard.Layout
pub type LayoutError = keyboard.LayoutError
pub type Row = keyboard.Row

// US QWERTY.
pub const qwerty: Layout = layouts.qwerty
