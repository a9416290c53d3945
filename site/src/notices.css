.notice { margin: 0; border: 1px solid #d9a53f; border-radius: 14px }
