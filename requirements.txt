# files: python/cleanup_log.py
