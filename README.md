# Plain text paginator

A TCP server that turns plain text into pages.
