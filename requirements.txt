# List every package with its version, as pip freeze does, those that your own packages need included.
# files: src/mail_finding.py src/mbox_files.py src/mail_decoding.py
