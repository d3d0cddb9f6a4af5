"""What the scripts in test/ share. Nothing in this folder is a test."""
