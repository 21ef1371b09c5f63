# files: old/textbooks.py
