#skipped, #replacements { max-height: 7rem; margin: 0; overflow-y: auto; font-size: 0.875rem; overflow-wrap: anywhere; }
#found { margin: 0; }
